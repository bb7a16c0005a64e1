// What's shown beside the flooded floor.
import icons { Icon }
import ./pool
import ./rank { Rank, rank_of }
import ./session

pub view Verdict() {
  earned = rank_of(session.report)
  tight = session.report.gaps.tight

  <section class="verdict">
    <p class="muted">"The guild names you"</p>
    <h2>{earned.title}</h2>
    <p>{earned.remark}</p>
    <ol>
      for step in Rank.all[1..] {
        <li class.earned={Int(step) <= Int(earned)}>
          <b>{step.title}</b>
          <small>
            "{step.tiles} tiles by hand"
            if step.joints > 0 { ", {step.joints} tight joints" }
            if step.score > 0 { ", {step.score}% flow and joints" }
          </small>
        </li>
      }
    </ol>
    <p>"You made {tight.with_noun("tight joint", "tight joints")}."</p>
    <button class="primary" on.click={pool.save_picture()}>
      <Icon name={icons.download}/>
      "Save a picture"
    </button>
  </section>
}
