// mobile FILE [-n COUNT] [--seed SEED] [--paper a4|letter]
//   [--stick-length MM] [--ten-sticks G] [--card-weight G] [--eye-punch MM]
import cli
import file_changes
import io
import ./design { Design }
import ./eyes
import ./materials { Materials }
import ./pdf
import ./printout

// Grows a mobile of cardboard creatures, and saves its guide, strips and templates in FILE, as a
// PDF.
data Options {
  file: cli.File,
  creatures: Count = 12,   // how many creatures to grow
  seed: u64?,              // grow the mobile that has this number again
  paper: pdf.Paper = :a4,  // the size of the pages

  // millimeters in an uncut stick
  stick_length: materials.StickLength = materials.usual_stick_length,

  // grams that ten uncut sticks weigh, or else 5 g per meter of stick
  ten_sticks: materials.TenSticks?,

  // grams per square meter of cardboard, with the template glued on
  card_weight: materials.CardWeight = materials.usual_card_weight,

  // print the eyes as circles to punch out, with a punch of this many millimeters across
  eye_punch: eyes.Punch?,
}

Options is cli.Cli {
  file as "FILE",
  creatures as "-n --creatures",
  paper as "--paper",
  stick_length as "--stick-length MM",
  ten_sticks as "--ten-sticks G",
  card_weight as "--card-weight G",
  eye_punch as "--eye-punch MM"
}

// A template takes about 70 KB, and a PDF can't be larger than 10 GB.
type Count = Int where 1 <= it <= 100_000

// A fresh seed is short enough to copy from the printed page.
const fresh_seeds = 1_000_000_000_000

fn save(design: Design, paper: pdf.Paper, path: Path) {
  // Flushing each piece saves filling the writer's own, much larger, buffer.
  file_changes.save_by_writer(path, (edit out) => {
    printout.write(design, paper, piece => {
      out.add(piece)
      out.flush()
    })
  }) catch io.Error { reason: :invalid, .. } {
    // A writer refuses /dev/null, which this accepts.
    io.save_with(path, add => printout.write(design, paper, add))
  }
}

fn main() -> u8 {
  // Once the mobile is saved, the run is a success. A plain print that got lost would overrule
  // main's exit code, so only the reading of options may make one.
  claim save called or cli.read failed _
  claim if save returned _ { result == 0 }
  claim if save failed _ { result == 1 }
  claim never uses Stdout except [cli.read, cli.report, io.write_stdout]

  options = cli.read<Options>("mobile") catch e { return cli.report(e) }
  seed = options.seed else u64(Random.below(fresh_seeds))
  stock = Materials {
    stick_length: options.stick_length,
    ten_sticks: options.ten_sticks,
    card_weight: options.card_weight,
  }

  design = Design.grow(seed, options.creatures, stock, options.eye_punch)
  save(design, options.paper, options.file.path()) catch e { return io.report(1, "mobile: {e}") }

  creature_count = design.creatures.size.with_noun("creature", "creatures")
  stick_count = design.sticks.size.with_noun("stick", "sticks")
  io.write_stdout("Mobile {seed} has {creature_count} on {stick_count}.\n") catch e {
    Log.line("mobile: saved mobile {seed}, but couldn't print its summary: {e}")
  }

  0
}
