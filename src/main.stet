// mobile FILE [-n COUNT] [--seed SEED] [--paper a4|letter]
import cli
import io
import ./creature
import ./pdf
import ./templates

// Grows cardboard creatures for a hanging mobile, and saves their cutting templates in FILE, as a
// PDF.
data Options {
  file: cli.File,
  creatures: Count = 12,   // how many creatures to grow
  seed: u64?,              // grow the mobile that has this number again
  paper: pdf.Paper = :a4,  // the size of the pages
}

Options is cli.Cli {
  file as "FILE", creatures as "-n --creatures", paper as "--paper"
}

// A template takes about 70 KB, and a PDF can't be larger than 10 GB.
type Count = Int where 1 <= it <= 100_000

// A fresh seed is short enough to copy from the printed page.
const fresh_seeds = 1_000_000_000_000

fn main() -> u8 {
  options = cli.read<Options>("mobile") catch e { return cli.report(e) }
  seed = options.seed else u64(Random.below(fresh_seeds))
  creatures = creature.grow_all(seed, options.creatures)

  io.save_with(options.file.path(), add => {
    pdf.write(
      options.paper,
      templates.page_count(creatures),
      number => templates.draw_page(creatures, number),
      add,
    )
  }) catch e {
    return io.report(1, "mobile: {e}")
  }

  Console.print("Mobile {seed} has {creatures.size.with_noun("creature", "creatures")}.")
  0
}
