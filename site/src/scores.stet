import ./session

pub view Scores() {
  report = session.report

  <dl>
    <Score label="Flow" percent={report.flow_score()}>
      <i class="crooked"></i>
      "{report.crooked.size} crooked"
      if not report.astride.is_empty() {
        " "
        <span class="astride"><i></i>"{report.astride.size} astride"</span>
      }
    </Score>
    <Score label="Joints" percent={report.joint_score()}>
      <i class="gap"></i>
      {report.gaps.wide.size.with_noun("wide gap", "wide gaps")}
    </Score>
    <div class="score">
      <dt>"By hand"</dt>
      <dd class="figure">{report.by_hand.with_commas()}</dd>
      <dd>"of {session.laid.tiles.size.with_commas()} laid"</dd>
    </div>
  </dl>
}

view Score(label: Str, percent: Int?, children: view()) {
  <div class="score">
    <dt>{label}</dt>
    <dd class="figure">
      if percent is some(known) { "{known}%" } else { "–" }
    </dd>
    <dd>children()</dd>
  </div>
}
