.bowl {
  display: flex;
  flex-wrap: wrap;
  justify-content: center;
  max-width: 19rem;
  margin-inline: auto;
  padding: 0.7rem 1.1rem;
  border: 0.45rem solid #b9693f;
  border-radius: 4.5rem;
  background: radial-gradient(ellipse at 55% 65%, #96512f, #5c2d1a);
  box-shadow: inset 0.2rem 0.4rem 0.8rem #0009, 0 0 0 1px #d88d5e, 0 0.3rem 0 #6d371f;
}

.bowl button { width: 20%; padding: 0; border-radius: 50%; transition: scale 0.12s }
.bowl button:hover { scale: 1.12 }
.bowl svg { display: block; width: 100%; height: auto; filter: drop-shadow(1px 2px 1px #0008) }
.bowl rect { stroke: #0005; stroke-width: 0.7 }

button[aria-pressed="true"] { background: #ffe9b933; box-shadow: 0 0 0 2px #ffe2a0 }

.tray {
  display: flex;
  flex-wrap: wrap;
  align-content: start;
  height: 6.9rem;
  padding: 0.4rem;
  overflow-y: auto;
  border-radius: 0.6rem;
  background: #6b5a45;
  box-shadow: inset 0.1rem 0.2rem 0.6rem #0009;
}

.tray p { margin: 2.3rem auto 0; font-size: 0.9rem; color: #f3e7cd }
.tray button { width: calc(100% / 7); padding: 0; border-radius: 0.4rem }
.tray svg { display: block; width: 100%; height: auto; filter: drop-shadow(1px 1px 1px #0008) }
.tray polygon { stroke: #fff6; stroke-width: 0.5 }
