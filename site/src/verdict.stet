// What's shown beside the flooded floor.
import icons { Icon }
import ./judge { largest_fine_tile }
import ./pool
import ./rank { Rank, rank_of }
import ./session

pub view Verdict() {
  earned = rank_of(session.report)
  (tight, fine) = (session.report.gaps.tight, session.report.fine)

  <section class="verdict">
    <p class="muted">"The guild names you"</p>
    <h2>{earned.title}</h2>
    <p>{earned.remark}</p>
    <ol>
      for step in Rank.all[1..] {
        <li class.earned={Int(step) <= Int(earned)}>
          <b>{step.title}</b>
          <small>
            "{step.tiles} tiles by hand"
            if step.joints > 0 { ", {step.joints} tight joints" }
            if step.fine > 0 { ", {step.fine} fine tiles" }
            if step.score > 0 { ", {step.score}% flow and joints" }
          </small>
        </li>
      }
    </ol>
    <p>"You made {tight.with_noun("tight joint", "tight joints")}."</p>
    <p>"You laid {fine.with_noun("fine tile", "fine tiles")}."</p>
    <p class="muted">
      "A fine tile is {largest_fine_tile.to_fixed(0)} mm² or less, and neither crooked nor astride."
    </p>
    <button class="primary" on.click={pool.save_picture()}>
      <Icon name={icons.download}/>
      "Save a picture"
    </button>
  </section>
}
