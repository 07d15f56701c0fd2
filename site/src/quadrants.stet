// The four explanations as a square, with a dot where the groups that decided put a pot.
import ../../share/scores { lowest_good_score, Score, score_text }
import ../../src/diagnosis { Verdict }
import ./pot_parts { verdict_label }

const side = 220.0

// A score of 1.0 or 5.0 is ten units in from the edge, so that its dot fits.
fn position(score: Score) -> F64 { 10.0 + 5.0 * F64(score - 10) }

// The lines run between 2.9 and 3.0, so no dot's center is ever on one.
const poor_side = position(lowest_good_score) - 2.5
const good_side = side - poor_side

pub view Quadrants(verdict: Verdict, firing_score: Score, glaze_score: Score, glaze_axis: Str) {
  live x = position(firing_score)
  live y = side - position(glaze_score)

  <svg
    viewBox="-42 -2 266 264"
    role="img"
    aria-label="Other glazes in this firing: {score_text(firing_score)}. {glaze_axis}: {score_text(glaze_score)}"
  >
    <Quadrant own={:firing} verdict={verdict} is_left={true} is_low={false}/>
    <Quadrant own={:neither} verdict={verdict} is_left={false} is_low={false}/>
    <Quadrant own={:both} verdict={verdict} is_left={true} is_low={true}/>
    <Quadrant own={:glaze} verdict={verdict} is_left={false} is_low={true}/>
    for stars in 1..=5 {
      <text x={position(stars * 10)} y={side + 14.0}>{stars}</text>
      <text x="-9" y={side + 4.0 - position(stars * 10)}>{stars}</text>
    }
    <text x={side / 2.0} y={side + 34.0}>"Other glazes in this firing"</text>
    <text x={side / -2.0} y="-26" transform="rotate(-90)">{glaze_axis}</text>
    <circle cx={@x} cy={@y} r="6"/>
  </svg>
}

view Quadrant(own: Verdict, verdict: Verdict, is_left: Bool, is_low: Bool) {
  (x, width) = if is_left { (0.0, poor_side) } else { (poor_side, good_side) }
  (y, height) = if is_low { (good_side, poor_side) } else { (0.0, good_side) }

  <g class="verdict-{own.name}" class.chosen={own == verdict}>
    <rect x={x} y={y} width={width} height={height} rx="6"/>
    <text x={x + width / 2.0} y={if is_low { side - 22.0 } else { 28.0 }}>
      {verdict_label(own)}
    </text>
  </g>
}
