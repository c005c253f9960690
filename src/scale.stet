// Fits a span of bases to the columns of a figure, and draws its ruler.
import ./genome { Position, Span }

pub type Width = Int where 1 <= it <= 10_000

// Every column but the last stands for the same whole number of bases.
pub type Scale { pub readonly span: Span, pub readonly bases_per_column: Position }
  where bases_per_column >= 1

pub fn Scale.new(span: Span, width: Width) -> Scale {
  claim result.span == span and 1 <= result.columns() <= width

  Scale { span, bases_per_column: span.length().ceil_div(width) }
}

pub fn Scale.columns(self) -> Int { @column(@span.end - 1) + 1 }

// The column that holds this base, both counted from zero.
pub fn Scale.column(self, base: Position) -> Int {
  require @span.start <= base < @span.end
  claim result * @bases_per_column <= base - @span.start < (result + 1) * @bases_per_column

  (base - @span.start) / @bases_per_column
}

// Returns a line of base numbers, counted from one, and a line with a tick under each.
pub fn Scale.ruler(self) -> (Text, Text) {
  var numbers = "", ticks = ""
  for number in @tick_numbers() {
    column = @column(number - 1)
    numbers = numbers.pad_end(column) + number.with_commas()
    ticks = ticks.pad_end(column, '.') + "|"
  }

  (numbers, ticks.pad_end(@columns(), '.'))
}

// Round numbers that have room to be written, or else just the first base's.
fn Scale.tick_numbers(self) -> List<Int> {
  room = @span.last().with_commas().size + 3
  step = round_number_from(room * @bases_per_column)
  var numbers = List<Int>(), number = Int(@span.first()).round_up(step)
  while number <= @span.last() and @column(number - 1) + number.with_commas().size <= @columns() {
    numbers.push(number)
    number += step
  }

  if numbers.is_empty() { [@span.first()] } else { numbers }
}

// The first of 1, 2, 5, 10, 20, 50 and so on that's at least `least`.
fn round_number_from(least: Int) -> Int {
  var power = 1
  while power * 5 < least { power *= 10 }
  if power >= least { power } else if power * 2 >= least { power * 2 } else { power * 5 }
}
