// The histories over which pair.tests compares the package with the model.
import random
import ./pair { Draft, Pair, Step }
import ./routine { Fault, Slip }

test "it agrees with the model" (capacity: u8, block_size: u8, steps: List<Step>) {
  var pair = Pair.new(capacity % 40, block_size % 4 + 1, name_count: 12)
  for step in steps { pair.step(step) }
  pair.finish()
}

// Generated lists are short, so these runs are for the deep chains that only a long history makes.
test "it agrees with the model over a long history" {
  set_time_limit(120s)
  var pair = Pair.new(each(12, 25, 50), each(1, 3), name_count: 12)
  var rng = random.new(u64(each(0..5)))
  for _ in 0..400 {
    name = u8(rng.below(12))
    a = u8(rng.below(256))
    b = u8(rng.below(256))
    pair.step(match rng.below(24) {
      0 => :write(name % 3, a)
      1 | 2 => :write_at(name % 3, a, b)
      3..=8 => {
        picks = List.filled_by(rng.below(3), _ => u8(rng.below(8)))
        :derive(name, Draft { pool: :newest_first, picks, size: a, work: b % 20 })
      }
      9..=13 => :open(name)
      14 => :open_wrongly(name, Fault { good_runs: a, slip: :changed_byte })
      15 => :drop_contents(name)
      16 => :remove(name)
      17 => :rename(name, a)
      18 => :derive_wrongly(name, export_of([b], 1), Fault { good_runs: a, slip: :crash })
      19 => :write_copy(name % 3, name % 4)
      20 => :write_back(name % 3, a, b, none)
      21 => :write_back(name % 3, a, b, name)
      else => :make_room(a)
    })

    pair.check_made_from(b % 32)
  }

  pair.finish()
}

// A recipe that suits a refresh, since it usually starts out up to date, and its size can change.
fn export_of(picks: [u8], work: u8) -> Draft {
  Draft { pool: :mostly_current, picks, size: none, work: work % 4 }
}

// Among so many kinds of step a refresh would seldom have anything to do, so each round derives a
// file, takes any step and then refreshes.
data Round { name: u8, picks: List<u8>, work: u8, step: Step, refreshed: List<u8>, fault: Fault? }

test "a refresh agrees with the model" (capacity: u8, rounds: List<Round>) {
  var pair = Pair.new(capacity % 30, 2, name_count: 8)
  for round in rounds {
    pair.step(:derive(round.name, export_of(round.picks, round.work)))
    pair.step(round.step)
    pair.step(:refresh(round.refreshed, round.fault))
  }

  pair.refresh(pair.files.list(), none)
  pair.compare()
}

test "a refresh agrees with the model over a long history" {
  set_time_limit(120s)
  var pair = Pair.new(each(6, 15, 100), 2, name_count: 8), rng = random.new(u64(each(0..12)))
  for _ in 0..300 {
    name = u8(rng.below(8))
    a = u8(rng.below(256))
    picks = List.filled_by(1 + rng.below(2), _ => u8(rng.below(256)))
    pair.step(match rng.below(20) {
      0 | 1 => :write(name % 2, a % 5)
      2 | 3 => :write_at(name % 2, 0, 1)
      4..=9 => :derive(name, export_of(picks, a))
      10 | 11 => :remove(name)
      12 => :rename(name, a)
      13 | 14 => :drop_contents(name)
      15..=17 => :refresh(picks, none)
      else => {
        slip: Slip = if rng.below(2) == 0 { :extra_byte } else { :crash }
        :refresh(picks, Fault { good_runs: a, slip })
      }
    })
  }

  pair.finish()
}

// The histories above seldom have a refresh whose files share inputs, so these are made of that.
test "a refresh of many exports that share their inputs agrees with the model" (
  capacity: u8,
  seed: u64,
  fault: Fault?,
) {
  (poster, logo) = (u8(0), u8(1))
  var pair = Pair.new(capacity % 24 + 6, 2, name_count: 18), rng = random.new(seed)
  for original in [poster, logo] { pair.step(:write(original, 2)) }
  for name in 2..18 {
    picks = List.filled_by(1 + rng.below(3), _ => u8(rng.below(256)))
    pair.step(:derive(u8(name), export_of(picks, u8(rng.below(4)))))
  }

  for name in 2..18 {
    if rng.below(5) == 0 { pair.step(:remove(u8(name))) }
  }

  pair.step(:write(logo, 2))
  var names = pair.files.out_of_date()
  rng.shuffle(edit names)
  pair.refresh(names, fault)
  pair.compare()
}
