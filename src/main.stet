// bingo [--brief] [--exact | --whole] [--memory MB] [FILE]
import cli
import io
import system
import ./cards { max_sets }
import ./counting { Megabytes, usual_memory }
import ./evening { TangledPrize }
import ./games { TooManyShapes }
import ./report { Notation, Style }
import ./sections { Mistake }

// Works out when a room's bingo cards will win and share prizes, and arranges an evening's games.
data Options {
  file: cli.File?,                   // the cards, games and times, or else standard input
  brief: Bool,                       // leave out the call-by-call tables
  exact: Bool,                       // show chances as fractions
  whole: Bool,                       // show chances as whole percentages
  memory: Megabytes = usual_memory,  // roughly how much memory a count may use
} where not (whole and exact), "--whole can't be used with --exact"

Options is cli.Cli { file as "FILE", memory as "--memory MB" }

fn Options.notation(self) -> Notation {
  if @exact { :fraction } else if @whole { :whole_percent } else { :percent }
}

table Exit    | code: u8 {
  success     | 0
  no_program  | 1
  bad_input   | 2
  output_lost | 3
  uncountable | 4  // A prize has too many shapes, or overlaps too much.
}

fn read_text(file: cli.File?) -> Text {
  bytes = io.reader_or_stdin(file?.path()).read_all()
  bytes.into_text() else fail Mistake { line: none, message: "the input isn't UTF-8 text" }
}

fn stop(exit: Exit, message: Str) -> u8 {
  io.report(exit.code, "bingo: {system.unquoted_line(message)}")
}

fn tangled_message(name: Str, memory: Megabytes) -> Text {
  "\"{name}\" overlaps too much on these cards to count exactly in {memory} MB. "
    + "Use fewer cards or shapes, or raise --memory"
}

fn too_many_shapes_message(prize: TooManyShapes) -> Text {
  "line {prize.line}: \"{prize.name}\" has too many shapes. "
    + "A prize's shapes times the number of cards can be at most {max_sets}, "
    + "and this is {prize.shapes} times {prize.cards}. Use fewer cards or shapes"
}

fn main() -> u8 {
  options = cli.read<Options>("bingo") catch e { return cli.report(e) }
  style = Style { notation: options.notation(), is_brief: options.brief }
  output = evening.work_out(read_text(options.file), style, options.memory) catch e {
    return match e {
      io.Error(error) => stop(:bad_input, "{error}")
      Mistake { line: some(line), message } => stop(:bad_input, "line {line}: {message}")
      Mistake { line: none, message } => stop(:bad_input, message)
      TangledPrize { name } => stop(:uncountable, tangled_message(name, options.memory))
      TooManyShapes(prize) => stop(:uncountable, too_many_shapes_message(prize))
    }
  }

  io.with_stdout(print => print(output.text)) catch e {
    return stop(:output_lost, "the output is incomplete: {e}")
  }

  if output.has_program { Exit.success.code } else { Exit.no_program.code }
}
