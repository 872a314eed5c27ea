// A roll of paper on which the jar's sound is traced. It moves only while there's something to
// hear, so the last call stays in view.
import ./air { ticks_per_second }
import ./listener { Call }
import ./synth { Cue }
import ./whistle { Voice }

const ticks_per_column = 3
pub const columns_per_second = ticks_per_second / ticks_per_column
pub const visible_columns = 10 * columns_per_second

// This much blank paper is left after a sound.
const gap_ticks = ticks_per_second / 3

// A call's name is left out if it would run into the one before.
const name_columns = 90

pub data Column { voice: Voice, second_voice: Voice }

// The roll is cut into sheets of a second each, so that only the newest has to be drawn again.
pub data Sheet { key start: Int, columns: List<Column> = [] }

pub data Name { key column: Int, call: Call }

// `length` counts every column that has been traced.
pub type Paper {
  pub readonly sheets: List<Sheet> = [],
  pub readonly names: List<Name> = [],
  pub readonly length: Int = 0,
  quiet_ticks: Int = gap_ticks,
  ticks_to_next: Int = 0,
}

pub fn Paper.new() -> Paper { Paper {} }

pub fn Paper.trace(edit self, cue: Cue) {
  @quiet_ticks = if cue.voice is :silent { min(@quiet_ticks + 1, gap_ticks) } else { 0 }
  if @quiet_ticks == gap_ticks { return }
  @ticks_to_next -= 1
  if @ticks_to_next > 0 { return }
  @ticks_to_next = ticks_per_column

  if @length % columns_per_second == 0 { @turn_sheet() }
  @sheets[@sheets.size - 1].columns.push(Column {
    voice: cue.voice,
    second_voice: cue.second_voice,
  })

  @length += 1
}

fn Paper.turn_sheet(edit self) {
  oldest = @length - visible_columns
  @sheets.retain(sheet => sheet.start >= oldest)
  @names.retain(name => name.column >= oldest)
  @sheets.push(Sheet { start: @length })
}

pub fn Paper.name(edit self, call: Call) {
  if @names.last() is some(last) and @length - last.column < name_columns { return }
  @names.push(Name { column: @length, call })
}
