.postures { display: grid; grid-template-columns: repeat(3, 1fr); gap: 0.5rem; margin-block: 1rem }
.postures button { display: grid; height: auto; padding: 0.4rem }
svg { width: 100%; height: auto; border-radius: 0.3rem; background: #cdbfa5; fill: #2c4b8c }
