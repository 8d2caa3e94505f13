// How many students moved from each option to each other one, in figures, a drawing and a table.
import fields
import extra/data_table
import ../../share/tally { Tally }
import ../../share/terms { letter }
import ../../src/outcome { Outcome }
import ./parts { Letter }
import ./ribbons { Block, Ribbon }

pub view Moves(outcome: Outcome) {
  live counted = outcome.tally.answered_twice()

  <section>
    <hgroup>
      <h2>"Changes of mind"</h2>
      <p>
        if @counted == 0 {
          "Nobody answered both times, so there are none to count."
        } else {
          "This counts only the {@counted.with_noun("student", "students")} who answered both times."
        }
      </p>
    </hgroup>
    if @counted > 0 {
      <Headlines outcome={outcome}/>
      <div class="columns">
        <Flow outcome={outcome}/>
        <MovesTable tally={outcome.tally}/>
      </div>
    }
  </section>
}

view Headlines(outcome: Outcome) {
  live tally = outcome.tally

  (before, after) = @tally.percent_before_and_after(outcome.correct)

  <dl class="stats">
    <div><dt>"Correct"</dt><dd>"{before}% → {after}%"</dd></div>
    <div><dt>"Changed their mind"</dt><dd>"{@tally.changed_minds()}"</dd></div>
    <div><dt>"Wrong to right"</dt><dd>"{@tally.moved_to(outcome.correct)}"</dd></div>
    <div><dt>"Right to wrong"</dt><dd>"{@tally.moved_from(outcome.correct)}"</dd></div>
  </dl>
}

// The ribbons run between these edges, in a drawing that's 480 wide.
const left_edge = 84.0
const right_edge = 396.0
const block_width = 12.0

pub view Flow(outcome: Outcome) {
  live drawing = ribbons.lay_out(outcome.tally)

  <figure>
    <figcaption><span>"First answer"</span><span>"After arguing"</span></figcaption>
    <svg
      viewBox="0 0 480 {ribbons.height}"
      role="img"
      aria-label="How students moved between the options"
    >
      for ribbon in @drawing.ribbons key (ribbon.from, ribbon.to) { <RibbonShape ribbon={ribbon}/> }
      for block in @drawing.left {
        <BlockShape
          block={block}
          x={left_edge - block_width}
          label_x={0.0}
          correct={outcome.correct}
        />
      }
      for block in @drawing.right {
        <BlockShape
          block={block}
          x={right_edge}
          label_x={right_edge + 22.0}
          correct={outcome.correct}
        />
      }
    </svg>
    <small class="muted">
      "{outcome.tally.answered_twice().with_noun("student", "students")} answered both times."
    </small>
  </figure>
}

view RibbonShape(ribbon: Ribbon) {
  middle = (left_edge + right_edge) / 2.0
  (left_top, right_top) = (ribbon.left_top, ribbon.right_top)
  (left_bottom, right_bottom) = (left_top + ribbon.thickness, right_top + ribbon.thickness)

  <path
    class="option-{ribbon.from}"
    class.stayed={ribbon.from == ribbon.to}
    d="M{left_edge} {left_top} C{middle} {left_top} {middle} {right_top} {right_edge} {right_top} V{right_bottom} C{middle} {right_bottom} {middle} {left_bottom} {left_edge} {left_bottom} Z"
  >
    <title>"{letter(ribbon.from)} to {letter(ribbon.to)}: {ribbon.students}"</title>
  </path>
}

view BlockShape(block: Block, x: F64, label_x: F64, correct: Int) {
  <g class="option-{block.option}">
    <rect x={x} y={block.top} width={block_width} height={max(block.thickness, 1.0)} rx="2"/>
    <text x={label_x} y={block.top + block.thickness / 2.0}>
      <tspan class="name">{letter(block.option)}</tspan>
      " {block.students}"
      if block.option == correct { <tspan class="tick">" ✓"</tspan> }
    </text>
  </g>
}

data Origin { option: Int }

Origin is fields.Fields

view MovesTable(tally: Tally) {
  live origins = List.filled_by(tally.moves.size, option => Origin { option })
  live columns = [data_table.column("from", "From", has_data: false)] + @origins.map(
    it => data_table.column("{it.option}", "to {letter(it.option)}", numeric: true, has_data: false)
  )
  live table = data_table.table(@origins, origin => "{origin.option}", @columns)

  <data_table.Table
    table={@table}
    label="Moves from each option to each other"
    cards={false}
    class="moves-table"
  >
    view cell(origin, field) {
      if field.to_int() is some(to) {
        students = tally.moves[origin.option][to]
        <span class="moved" class.stayed={to == origin.option} class.nobody={students == 0}>
          "{students}"
        </span>
      } else {
        <Letter option={origin.option}/>
      }
    }
  </data_table.Table>
}
