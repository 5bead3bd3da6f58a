// Builds a program by calls, one for each instruction. An instruction's successor is whatever is
// written next, so a jump costs no word: it only changes which address is filled in.
import ./drum { Address }
import ./instruction { Instruction, Op }
import ./program { Order, Program, Table }

// Each use of a constant gets a word of its own, which can then be placed to suit that use. An
// `entry` is the word of a table that the index register picks.
pub type Operand = constant(i32) | variable(Size) | entry(Size)

// An instruction that has been written, or is about to be.
pub type Label { order: Size }

// An address that hasn't been filled in.
type LooseEnd = successor(Size) | target(Size)

// A way through the program that doesn't lead anywhere yet.
pub unique type Jump { ends: List<LooseEnd> } must finish

// Until `finish`, an operand that's a number holds its position in `numbers`, as does a Table.
pub type Builder {
  code: List<Order> = [],
  numbers: List<i32> = [],
  tables: List<Table> = [],
  routines: List<Text> = [],
  routine: Size = 0,
  loose_ends: List<LooseEnd> = [],
  is_in_subroutine: Bool = false,
}

pub fn Builder.new() -> Builder { Builder {} }

// Names the routine that the following instructions belong to. A name can be used again.
pub fn Builder.routine_is(edit self, name: Str) {
  @routine = @routines.find_where(known => known == name) else @routines.size
  if @routine == @routines.size { @routines.push(name) }
}

pub fn Builder.variable(edit self, initial: i32 = 0) -> Operand { :variable(@allocate(initial)) }

pub fn Builder.indexed_table(edit self, values: [i32]) -> Operand {
  require values.size >= 1

  first = @numbers.size
  @numbers.extend(values)
  @tables.push(Table { first: u16(first), size: values.size })
  :entry(first)
}

pub fn Builder.load(edit self, operand: Operand) { @with_word(:load, operand) }
pub fn Builder.store(edit self, operand: Operand) { @with_word(:store, operand) }
pub fn Builder.add(edit self, operand: Operand) { @with_word(:add, operand) }
pub fn Builder.subtract(edit self, operand: Operand) { @with_word(:subtract, operand) }
pub fn Builder.mask(edit self, operand: Operand) { @with_word(:mask, operand) }
pub fn Builder.multiply(edit self, operand: Operand) { @with_word(:multiply, operand) }
pub fn Builder.divide(edit self, operand: Operand) { @with_word(:divide, operand) }
pub fn Builder.negate(edit self) { @write(Instruction { op: :negate }) }
pub fn Builder.set_index(edit self) { @write(Instruction { op: :set_index }) }
pub fn Builder.print(edit self) { @write(Instruction { op: :print }) }

pub type Places = u16 where it < 32

pub fn Builder.shift_left(edit self, places: Places) {
  @write(Instruction { op: :shift_left, operand: places })
}

pub fn Builder.shift_right(edit self, places: Places) {
  @write(Instruction { op: :shift_right, operand: places })
}

pub fn Builder.if_negative(edit self) -> Jump { @branch(:if_negative) }
pub fn Builder.if_zero(edit self) -> Jump { @branch(:if_zero) }
pub fn Builder.jump(edit self) -> Jump { Jump { ends: replace(edit @loose_ends, []) } }

// Has a jump lead to the next instruction that's written.
pub fn Builder.land(edit self, take jump: Jump) {
  Jump { ends } = take jump
  @loose_ends.append(ends)
}

pub fn Builder.here(self) -> Label { Label { order: @code.size } }

pub fn Builder.land_at(edit self, take jump: Jump, label: Label) {
  Jump { ends } = take jump
  for end in ends {
    match end {
      :successor(order) => @code[order].instruction.next = u16(label.order)
      :target(order) => @code[order].instruction.operand = u16(label.order)
    }
  }
}

pub fn Builder.go_to(edit self, label: Label) { @land_at(@jump(), label) }

// Starts a subroutine, which `resume` ends. Other code mustn't run into it.
pub fn Builder.subroutine(edit self) -> Label {
  require @loose_ends.is_empty()

  @is_in_subroutine = true
  @here()
}

pub fn Builder.call(edit self, subroutine: Label) {
  require not @is_in_subroutine  // There's only one link register.

  return_address = @branch(:call)
  @go_to(subroutine)
  @land(return_address)
}

pub fn Builder.resume(edit self) {
  @write_last(:resume)
  @is_in_subroutine = false
}

pub fn Builder.halt(edit self) { @write_last(:halt) }

pub fn Builder.finish(take self, entry: Label) -> Program {
  require @loose_ends.is_empty(), entry.order < @code.size
  require @code.size + @numbers.size <= drum.capacity

  code_size = u16(@code.size)
  for edit order in @code {
    if order.instruction.op.operand is :word { order.instruction.operand += code_size }
  }

  for edit table in @tables { table.first += code_size }

  Program {
    code: @code,
    numbers: @numbers,
    tables: @tables,
    routines: @routines,
    entry: u16(entry.order),
  }
}

fn Builder.allocate(edit self, value: i32) -> Size {
  @numbers.push(value)
  @numbers.size - 1
}

fn Builder.with_word(edit self, op: Op, operand: Operand) {
  position = match operand {
    :constant(value) => @allocate(value)
    :variable(at) | :entry(at) => at
  }

  @write(Instruction { op, is_indexed: operand is :entry(_), operand: u16(position) })
}

fn Builder.branch(edit self, op: Op) -> Jump {
  @write(Instruction { op })
  Jump { ends: [:target(@code.size - 1)] }
}

// Writes an instruction that has no use for a successor.
fn Builder.write_last(edit self, op: Op) {
  @write(Instruction { op })
  @loose_ends.clear()
}

fn Builder.write(edit self, instruction: Instruction) {
  require @routine < @routines.size

  @go_to(@here())
  @loose_ends.push(:successor(@code.size))
  @code.push(Order { instruction, routine: @routine })
}
