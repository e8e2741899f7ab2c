// The command line. It exits with 1 if the bank has nothing to offer, and with 2 for a mistake.
import cli
import io
import ./attempts
import ./banks { Bank }
import ./builder
import ./formulas { Formula }
import ./repeats { Collision }
import ./hints { Question, Verdict }
import ./languages { Invalid, Language }
import ./layout { SizeLimit }
import ./messages
import ./numbering { TooLarge }
import ./operators { Operator }
import ./pages { BadFile }
import ./parser
import ./puzzles { Puzzle }
import ./setter
import ./usual

// A text only becomes a formula by being accepted as an attempt, which limits its size.
claim never uses parser.parse except [attempts.parse]

// Nothing else changes a file, so none that isn't a bank is lost.
claim never uses files except [files.read, pages.check_place, pages.save]

// Stores the shortest expression for each behavior on some sample inputs, and offers hints from it.
type Command =
  | build(samples: cli.File, bank: cli.File, BuildOptions)  // build a bank for a file of samples
  | hint(bank: cli.File, HintOptions)  // help with a student's attempt
  | info(bank: cli.File)  // show a bank's language, samples and contents
  // build a bank for a teacher's own formula, adding samples where they're weak
  | puzzle(samples: cli.File, bank: cli.File, PuzzleOptions, BuildOptions)
  | solve(bank: cli.File, SolveOptions)  // print a shortest expression for some outputs

Command is cli.Cli

data BuildOptions {
  size: SizeLimit = 9,      // the most variables, constants and operators in one expression
  constants: Text = "1 2",  // the numbers that expressions may use
  operators: cli.AnyText?,  // any of + - * / % neg & | ^ << >> ~, and by default all
}

BuildOptions is cli.Cli {
  constants as "--constants LIST", operators as "--operators LIST"
}

data HintOptions {
  attempt: cli.AnyText?,  // the student's expression
  // one number for each sample, and by default a puzzle's, or else the attempt's own results
  outputs: Text?,
}

HintOptions is cli.Cli {
  attempt as "--attempt EXPRESSION", outputs as "--outputs LIST"
}

data PuzzleOptions {
  answer: cli.AnyText,  // the formula, which adds its constants, and decides the default operators
  inputs: Text,         // each variable's range, as in 'x=0..999 y=1..20'
}

PuzzleOptions is cli.Cli { answer as "--answer EXPRESSION", inputs as "--inputs RANGES" }

data SolveOptions {
  outputs: Text?,  // one number for each sample, which a puzzle's bank doesn't need
}

SolveOptions is cli.Cli { outputs as "--outputs LIST" }

fn read_language(samples: Path, bank: Path, options: BuildOptions) -> Language {
  if io.is_same_file(samples, bank) {
    fail Invalid { message: "the bank would replace the samples" }
  }

  operators = options.operators?.text() else languages.list_of(Operator.all)
  Language.parse(io.read_text(samples), options.constants, operators)
}

// Each size takes several times the memory of the last, so show how the counts are growing.
fn show_level(size: Size, count: Size) { io.print_error(messages.level_line(size, count)) }

fn build(samples: Path, bank: Path, options: BuildOptions) -> u8 {
  claim before builder.build(_, _, _, _, _) { pages.check_place(bank) returned _ }

  language = read_language(samples, bank, options)
  pages.check_place(bank)
  pages.save(bank, builder.build(language, options.size, show_level))
  Console.print(messages.summary(banks.open(bank)))
  0
}

fn set_puzzle(samples: Path, path: Path, given: PuzzleOptions, options: BuildOptions) -> u8 {
  // Only the final bank is written, and nothing is printed until it has been.
  claim pages.save.calls.size <= 1
  claim before setter.draft(_, _, _, _) { pages.check_place(path) returned _ }
  claim before pages.save(_, _) { setter.draft returned _ }
  claim before Console.print(_) { pages.save returned _ }

  var language = read_language(samples, path, options)
  puzzle = Puzzle.parse(given.answer.text(), given.inputs, language.names)
  puzzle.fit(edit language, keeps_operators: options.operators is not none)
  pages.check_place(path)
  setter.Draft { bank, content, outputs } = setter.draft(language, options.size, puzzle, show_level)
  pages.save(path, content)
  Console.print(messages.sample_lines(bank.language, outputs, language.samples.size))
  print_solution(bank, outputs)
}

fn info(path: Path) -> u8 {
  claim never uses files except [files.read]

  Console.print(messages.description(banks.open(path)))
  0
}

fn solve(path: Path, outputs_text: Str?) -> u8 {
  claim never uses files except [files.read]
  claim before Bank.shortest(bank, outputs) { are_wanted(outputs, bank, outputs_text) }
  claim before messages.solution(_, answer) { is_right_on_inputs(answer, outputs_text) }

  claim before Console.print(message) {
    last Bank.shortest(bank, _) returned found
      and message
        == if found is some(answer) {
          messages.solution(bank, answer)
        } else {
          messages.out_of_reach(bank)
        }
  }

  bank = open_for(path, outputs_text)
  outputs = goal(bank, outputs_text)
    else fail Invalid { message: "--outputs is needed (see --help)" }
  print_solution(bank, outputs)
}

fn print_solution(bank: Bank, outputs: [i32]) -> u8 {
  answer = bank.shortest(outputs) else {
    Console.print(messages.out_of_reach(bank))
    return 1
  }

  bank.check_offer(answer)
  Console.print(messages.solution(bank, answer))
  0
}

fn hint(path: Path, attempt_text: Str?, outputs_text: Str?) -> u8 {
  claim never uses files except [files.read]

  // The help is for what was asked, and an attempt is only said to give outputs that it does give.
  claim before hints.choose_help(question, _) { was_asked(question, attempt_text, outputs_text) }
  claim before messages.correct(bank) {
    last hints.judge(question) returned _
      and question.has_right_attempt()
      and was_asked(question, attempt_text, outputs_text)
      and identical(bank, question.bank)
      and last goal(_, _) returned some(_)
  }

  // Once the help is chosen, only its message is printed.
  claim before Console.print(message) {
    every hints.choose_help(question, _) returned help {
      message == messages.help(question.bank, help)
    }
  }

  question = read_question(path, attempt_text, outputs_text)
  verdict = hints.judge(question)
  print_verdict(question, verdict)
  help = hints.choose_help(question, verdict)
  Console.print(messages.help(question.bank, help))
  if help.is_beyond_bank() { 1 } else { 0 }
}

fn read_question(path: Path, attempt_text: Str?, outputs_text: Str?) -> Question {
  bank = open_for(path, outputs_text)
  attempt = attempt_text.map(text => attempts.parse(text, bank.language.names))
  wanted = goal(bank, outputs_text)
  has_goal = wanted is not none
  outputs = wanted else own_results(bank.language, attempt)
  Question { bank, attempt, outputs, has_goal }
}

fn print_verdict(question: Question, verdict: Verdict) {
  attempt = question.attempt else return
  match verdict {
    :no_attempt => {}
    :right => if question.has_goal { Console.print(messages.correct(question.bank)) }
    :wrong(sample, output) =>
      Console.print(messages.mismatch(question.bank.language, attempt, sample, output))
  }
}

// The question has the attempt and the outputs that the command line gave.
spec fn was_asked(question: Question, attempt_text: Str?, outputs_text: Str?) -> Bool {
  are_wanted(question.outputs, question.bank, outputs_text)
    and (outputs_text is none or question.bank.puzzle is none)
    and if question.attempt is some(attempt) {
      last attempts.parse(text, _) returned parsed
        and text == attempt_text
        and parsed.steps == attempt.steps
        and if question.has_right_attempt() { is_right_on_inputs(attempt, outputs_text) }
    }
}

// These are the outputs that were read from the text, if there was one. Otherwise the bank still
// has any puzzle that it was opened with, and these are its answer's outputs.
spec fn are_wanted(outputs: [i32], bank: Bank, given: Str?) -> Bool {
  if given is some(wanted) {
    last parse_outputs(read_for, text) returned asked
      and (read_for, text, asked) == (bank.language, wanted, outputs)
  } else {
    every banks.open(_) returned opened { identical(opened.puzzle, bank.puzzle) }
      and if bank.puzzle is some(puzzle) {
        puzzle.answer.expression.gives(bank.language.samples, outputs)
      }
  }
}

// Without --outputs, the formula is right on every input of any puzzle in the file.
spec fn is_right_on_inputs(formula: Formula, given: Str?) -> Bool {
  if given is none {
    banks.open returned _
      and every banks.open(_) returned opened { opened.is_met_by(formula.expression) }
  }
}

// With --outputs, a puzzle's bank is an ordinary one.
fn open_for(path: Path, outputs_text: Str?) -> Bank {
  var bank = banks.open(path)
  if outputs_text is not none { bank.forget_puzzle() }
  bank
}

// The outputs that were given, or else the puzzle's.
fn goal(bank: Bank, given: Str?) -> List<i32>? {
  if given is some(text) { parse_outputs(bank.language, text) } else { bank.puzzle_outputs() }
}

fn own_results(language: Language, attempt: Formula?) -> List<i32> {
  formula = attempt else fail Invalid { message: "a hint needs --attempt, --outputs or both" }
  formula.results(language.samples)
    else fail Invalid { message: "the attempt divides by zero or shifts out of range on a sample" }
}

fn parse_outputs(language: Language, text: Str) -> List<i32> {
  languages.parse_values(text, language.samples.size) catch problem {
    fail Invalid { message: "--outputs: {problem.message}" }
  }
}

fn run() -> u8 {
  arguments = Env.args()
  if usual.lookup(arguments) is some(lookup) {
    return match lookup {
      :hint(bank, attempt, outputs) => hint(bank, attempt, outputs)
      :solve(bank, outputs) => solve(bank, outputs)
    }
  }

  command = cli.read<Command>("bank") catch e { return cli.report(e) }
  match command {
    :build(samples, bank, options) => build(samples.path(), bank.path(), options)
    :hint(bank, options) => hint(bank.path(), options.attempt?.text(), options.outputs)
    :info(bank) => info(bank.path())
    :puzzle(samples, bank, given, options) =>
      set_puzzle(samples.path(), bank.path(), given, options)
    :solve(bank, options) => solve(bank.path(), options.outputs)
  }
}

fn main() -> u8 {
  run() catch failure {
    message: LogLine = match failure {
      Invalid(problem) => "{problem}"
      io.Error(error) => "{error}"
      BadFile(problem) => problem.message
      TooLarge(_) => "that's more than a bank can hold, so choose a smaller --size"
      Collision(_) => "these samples defeat the hash function, so try them in another order"
    }

    io.report(2, "bank: {message}")
  }
}
