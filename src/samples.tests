// Small programs that the tests of several modules share.
import ./builder { Builder }
import ./emulator
import ./program { Program }

// Prints "c!", "b!" and "a!", with a loop, a table, a variable and a subroutine.
pub fn countdown() -> Program {
  var code = Builder.new()
  code.routine_is("shout")
  shout = code.subroutine()
  code.print()
  code.load(:constant(0x21_0a))
  code.print()
  code.resume()

  code.routine_is("count")
  letters = code.indexed_table([97, 98, 99])
  left = code.variable(3)
  top = code.here()
  code.load(left)
  code.subtract(:constant(1))
  finished = code.if_negative()
  code.store(left)
  code.set_index()
  code.load(letters)
  code.call(shout)
  code.go_to(top)
  code.land(finished)
  code.halt()
  code.finish(top)
}

pub fn printed(image: emulator.Image) -> List<Text> {
  emulator.run(image, _ => {}).lines.map(line => line.text)
}
