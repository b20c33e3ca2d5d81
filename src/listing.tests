// Lets a test write a routine as a listing, such as `top: r0 = sense 0; goto top`. A long one can
// be a multi-line string, where the end of a line does for a `;`.

import ./builder { Builder, Label }
import ./declaration { BufferSize, Declaration }
import ./instruction { Condition, Operand, Operation, Register }
import ./routine { Routine }

// These are in the order of their types' cases.
const operations = ["+", "-", "*", "/", "%", "min", "max", "&", "|", "^", "<<", ">>"]
const conditions = ["==", "!=", "<", "<=", ">", ">=", "&", "!&"]

// One buffer, with a cell for each hour of a day.
pub const hours: List<Declaration> = [:buffer(24, [])]

// After this, a load from buffer 0 may give any number.
pub const filled = "r15 = sense; store 0 0 r15"

pub fn assemble(buffer_sizes: [BufferSize], listing: Str) -> Routine {
  assemble_with(buffer_sizes.map(size => Declaration.buffer(size, [])), listing)
}

pub fn assemble_with(buffers: [Declaration], text: Str) -> Routine {
  var builder = Builder(), labels = Map<Text, Label>()
  for declaration in buffers {
    _ = match declaration {
      :buffer(size, numbers) => builder.buffer(size, numbers)
      :table(numbers) => builder.table(numbers)
    }
  }

  listing = text.replace("; ", "\n").replace(": ", ":\n")
  for line in listing.lines() {
    if line.strip_suffix(":") is some(name) { labels[name] = builder.label() }
  }

  for line in listing.lines() {
    if line.strip_suffix(":") is some(name) {
      builder.place(labels[name])
    } else {
      add_line(edit builder, labels, line)
    }
  }

  builder.finish() catch problem { panic("{problem}") }
}

fn add_line(edit builder: Builder, labels: Map<Text, Label>, line: Str) {
  match line.words().list() {
    ["stop"] => builder.stop()
    ["goto", label] => builder.jump(labels[label])
    ["if", left, sign, right, "goto", label] =>
      builder.branch(register(left), condition(sign), operand(right), labels[label])
    ["drive", actuator, level] => builder.drive(Size(number(actuator)), operand(level))
    ["store", buffer, index, value] =>
      builder.store(Size(number(buffer)), operand(index), operand(value))
    [into, "=", "sense"] => builder.sense(register(into), 0)
    [into, "=", "sense", sensor] => builder.sense(register(into), Size(number(sensor)))
    [into, "=", "load", buffer, index] =>
      builder.load(register(into), Size(number(buffer)), operand(index))
    [into, "=", value] => builder.set(register(into), operand(value))
    [into, "=", left, sign, right] =>
      builder.compute(register(into), operand(left), operation(sign), operand(right))
    else => panic("can't read {line}")
  }
}

fn number(word: Str) -> i32 { i32(word.to_int() else panic("{word} isn't a number")) }

fn register(word: Str) -> Register {
  Register.from_name(word) else panic("{word} isn't a register")
}

fn operand(word: Str) -> Operand {
  if word.starts_with("r") { :register(register(word)) } else { :number(number(word)) }
}

fn operation(sign: Str) -> Operation {
  Operation.all[operations.find(sign) else panic("{sign} isn't an operation")]
}

fn condition(sign: Str) -> Condition {
  Condition.all[conditions.find(sign) else panic("{sign} isn't a condition")]
}
