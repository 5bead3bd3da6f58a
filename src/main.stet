// Races a program for a drum computer against itself, before and after its words are well placed.
import ./drum
import ./instruction { Op }

fn main() {
  Console.print("The Meridian: {drum.capacity} words on a drum, and {Op.all.size} operations")
}
