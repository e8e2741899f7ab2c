// The command line. It exits with 1 if the bank has nothing to offer, and with 2 for a mistake.
import cli
import io
import ./attempts
import ./banks
import ./builder
import ./formulas { Formula }
import ./repeats { Collision }
import ./hints
import ./languages { Invalid, Language }
import ./layout { SizeLimit }
import ./messages
import ./numbering { TooLarge }
import ./operators { Operator }
import ./pages { BadFile }
import ./parser
import ./usual

// A text only becomes a formula by being accepted as an attempt, which limits its size.
claim never uses parser.parse except [attempts.parse]

// Stores the shortest expression for each behavior on some sample inputs, and offers hints from it.
type Command =
  | build(samples: cli.File, bank: cli.File, BuildOptions)  // build a bank for a file of samples
  | hint(bank: cli.File, HintOptions)  // help with a student's attempt
  | info(bank: cli.File)  // show a bank's language, samples and contents
  | solve(bank: cli.File, SolveOptions)  // print a shortest expression for some outputs

Command is cli.Cli

data BuildOptions {
  size: SizeLimit = 9,      // the most variables, constants and operators in one expression
  constants: Text = "1 2",  // the numbers that expressions may use
  operators: cli.AnyText?,  // any of + - * / % neg & | ^ << >> ~, and by default all
}

BuildOptions is cli.Cli {
  constants as "--constants LIST", operators as "--operators LIST"
}

data HintOptions {
  attempt: cli.AnyText?,  // the student's expression
  outputs: Text?,         // one number for each sample, and by default the attempt's own results
}

HintOptions is cli.Cli {
  attempt as "--attempt EXPRESSION", outputs as "--outputs LIST"
}

data SolveOptions {
  outputs: Text,  // one number for each sample
}

SolveOptions is cli.Cli { outputs as "--outputs LIST" }

fn build(samples: Path, bank: Path, options: BuildOptions) -> u8 {
  if io.is_same_file(samples, bank) {
    fail Invalid { message: "the bank would replace the samples" }
  }

  operators = options.operators?.text() else languages.list_of(Operator.all)
  language = Language.parse(io.read_text(samples), options.constants, operators)

  // Each size takes several times the memory of the last, so show how the counts are growing.
  content = builder.build(language, options.size, (size, count) => {
    io.print_error(messages.level_line(size, count))
  })

  pages.save(bank, content)
  Console.print(messages.summary(banks.open(bank)))
  0
}

fn info(path: Path) -> u8 {
  claim never uses files except [files.read]

  Console.print(messages.description(banks.open(path)))
  0
}

fn solve(path: Path, outputs_text: Str) -> u8 {
  claim never uses files except [files.read]
  claim before banks.Bank.shortest(bank, outputs) {
    last parse_outputs(language, text) returned asked
      and (language, text, asked) == (bank.language, outputs_text, outputs)
  }

  claim before Console.print(message) {
    last banks.Bank.shortest(bank, _) returned found
      and message
        == if found is some(answer) {
          messages.solution(bank, answer)
        } else {
          messages.out_of_reach(bank)
        }
  }

  bank = banks.open(path)
  outputs = parse_outputs(bank.language, outputs_text)
  answer = bank.shortest(outputs) else {
    Console.print(messages.out_of_reach(bank))
    return 1
  }

  Console.print(messages.solution(bank, answer))
  0
}

fn hint(path: Path, attempt_text: Str?, outputs_text: Str?) -> u8 {
  claim never uses files except [files.read]
  claim before hints.lead(bank, _, outputs) { are_wanted(outputs, bank.language, outputs_text) }
  claim before hints.review(bank, attempt, outputs) {
    are_wanted(outputs, bank.language, outputs_text)
      and last attempts.parse(text, _) returned parsed
      and text == attempt_text
      and parsed.steps == attempt.steps
      and attempt.expression.gives(bank.language.samples, outputs)
  }

  claim before messages.correct(bank) {
    last attempts.parse(_, _) returned attempt
      and last parse_outputs(_, _) returned outputs
      and attempt.expression.gives(bank.language.samples, outputs)
  }

  claim before Console.print(message) {
    every hints.review(bank, attempt, _) returned review {
      message == messages.review(bank, attempt, review)
    }
  }

  claim before Console.print(message) {
    every hints.lead(bank, _, _) returned found {
      message
        == if found is some(lead) { messages.lead(bank, lead) } else { messages.out_of_reach(bank) }
    }
  }

  bank = banks.open(path)
  samples = bank.language.samples
  attempt = attempt_text.map(text => attempts.parse(text, bank.language.names))
  outputs = wanted_outputs(bank.language, attempt, outputs_text)
  if attempt is some(formula) {
    if formula.first_mismatch(samples, outputs) is some(position) {
      Console.print(messages.mismatch(bank.language, formula, samples[position], outputs[position]))
    } else {
      if outputs_text is not none { Console.print(messages.correct(bank)) }
      review = hints.review(bank, formula, outputs)
      Console.print(messages.review(bank, formula, review))
      return if review is :beyond_bank { 1 } else { 0 }
    }
  }

  lead = hints.lead(bank, attempt, outputs) else {
    Console.print(messages.out_of_reach(bank))
    return 1
  }

  Console.print(messages.lead(bank, lead))
  0
}

// These are the outputs that were read from the text, if there was one.
spec fn are_wanted(outputs: [i32], language: Language, given: Str?) -> Bool {
  if given is some(wanted) {
    last parse_outputs(read_for, text) returned asked
      and (read_for, text, asked) == (language, wanted, outputs)
  }
}

fn wanted_outputs(language: Language, attempt: Formula?, given: Str?) -> List<i32> {
  if given is some(text) { return parse_outputs(language, text) }
  formula = attempt else fail Invalid { message: "a hint needs --attempt, --outputs or both" }
  formula.results(language.samples)
    else fail Invalid { message: "the attempt divides by zero or shifts out of range on a sample" }
}

fn parse_outputs(language: Language, text: Str) -> List<i32> {
  languages.parse_values(text, language.samples.size) catch problem {
    fail Invalid { message: "--outputs: {problem.message}" }
  }
}

fn run() -> u8 {
  arguments = Env.args()
  if usual.lookup(arguments.map(argument => argument[..])) is some(lookup) {
    if lookup.is_solve and lookup.outputs is some(outputs) {
      return solve("{arguments[1]}", outputs)
    }

    return hint("{arguments[1]}", lookup.attempt, lookup.outputs)
  }

  command = cli.read<Command>("bank") catch e { return cli.report(e) }
  match command {
    :build(samples, bank, options) => build(samples.path(), bank.path(), options)
    :hint(bank, options) => hint(bank.path(), options.attempt?.text(), options.outputs)
    :info(bank) => info(bank.path())
    :solve(bank, options) => solve(bank.path(), options.outputs)
  }
}

fn main() -> u8 {
  run() catch failure {
    message: LogLine = match failure {
      Invalid(problem) => "{problem}"
      io.Error(error) => "{error}"
      BadFile(problem) => problem.message
      TooLarge(_) => "that's more than a bank can hold, so choose a smaller --size"
      Collision(_) => "these samples defeat the hash function, so try them in another order"
    }

    io.report(2, "bank: {message}")
  }
}
