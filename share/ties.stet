// What some words in a story say about its table, and whether that's true.
import ./comparison { Comparison }
import ./meaning {
  as_fraction, has_turned, is_displaced, is_highest, is_true, lacks_number, rounded_value,
  true_direction, true_figure, unrounded,
}
import ./measures { Direction, Gap, Measure, Ratio }
import ./pairings { Step, Trace }
import ./rounding { Rounding }
import ./sheet { name_key, Name, Sheet }

pub type Kind = value(row: Name) | total | highest(row: Name)
pub type TieNumber = Int where 1 <= it <= 9_999

// The story's text refers to a tie by its number. A claim of being highest isn't rounded.
pub data Tie {
  number: TieNumber,
  measure: Measure,
  kind: Kind,
  rounding: Rounding = Rounding {},

  // For a claim about a percent change, this is which way its row went when it was tied. It's none
  // if that couldn't be calculated, or if the tie was saved before ties had directions.
  direction: Direction? = none,
  naming: Naming = Naming {},
}

// What a tie's names mean. They're the ones in use after `followed` of the table's pairings, and
// the other fields have each one's depth, as in a `Trace`.
pub data Naming { followed: Size = 0, row: Size = 0, column: Size = 0, since: Size = 0 }
  where row <= followed and column <= followed and since <= followed

// The same tie in the latest names. `steps` has all of the table's pairings.
pub fn Tie.following(self, steps: [Step]) -> Tie {
  // It keeps its row, whatever has become of that row's name.
  claim if @naming.followed <= steps.size and @kind is :value(was) | :highest(was) {
    made = steps[@naming.followed..].map(step => step.pairing)
    result.kind is :value(now) | :highest(now)
      and Trace { name: now, depth: result.naming.row }.place()
        == meaning.followed(Trace { name: was, depth: @naming.row }.place(), :row, made)
  }

  if @naming.followed >= steps.size { return self }
  unseen = steps[@naming.followed..]
  var tie = self
  tie.naming.followed = steps.size

  column = Trace { name: @measure.column, depth: @naming.column }.after(:column, unseen)
  (tie.measure.column, tie.naming.column) = (column.name, column.depth)
  if @measure.since is some(name) {
    since = Trace { name, depth: @naming.since }.after(:column, unseen)
    (tie.measure.since, tie.naming.since) = (some(since.name), since.depth)
  }

  if @kind is :value(name) | :highest(name) {
    row = Trace { name, depth: @naming.row }.after(:row, unseen)
    tie.kind = if @kind is :value(_) { :value(row.name) } else { :highest(row.name) }
    tie.naming.row = row.depth
  }

  tie
}

// One of its names that would find another row or column than the one that's meant.
pub fn Tie.displaced_name(self) -> Text? {
  claim (result is not none) == is_displaced(self)

  if @naming.row > 0 and @kind is :value(row) | :highest(row) { return row }
  if @naming.since > 0 and @measure.since is some(since) { return since }
  if @naming.column > 0 { @measure.column } else { none }
}

// Which way the row of a claim about a percent change goes in these numbers.
pub fn Tie.direction_in(self, numbers: Sheet) -> Direction? {
  claim result == true_direction(self, numbers)

  :highest(row) = @kind else return none
  @measure.direction(numbers, row)
}

// Nothing says whether such a claim's words are about a rise or a fall, until it's tied again.
pub fn Tie.lacks_direction(self) -> Bool {
  @kind is :highest(_) and @measure.since is not none and @direction is none
}

pub type Verdict =
  | holds
  | changed(figure: Text)
  | overtaken(leaders: List<Text>)
  | tied(others: List<Text>)
  | turned(was: Direction, now: Direction)
  | incalculable(gap: Gap)
  | untied  // The words are marked with a number that no tie has.

// This is none for a claim of being highest, which has no figure.
fn Tie.exact(self, numbers: Sheet) -> Ratio? {
  claim succeeds == (@kind is :highest(_) or unrounded(self, numbers) is not none)
  claim if succeeds {
    if result is some(exact) {
      unrounded(self, numbers) == as_fraction(exact)
    } else {
      @kind is :highest(_)
    }
  }

  if @kind is not :highest(_) and @displaced_name() is some(name) { fail Gap.displaced(name) }
  match @kind {
    :value(row) => @measure.value(numbers, row)
    :total => @measure.total(numbers)
    :highest(_) => none
  }
}

// The figure as the story should print it.
fn Tie.figure(self, numbers: Sheet) -> Text? { @rounding.print(@measure, try @exact(numbers)) }

// The same, but none if it can't be calculated.
pub fn Tie.figure_if_any(self, numbers: Sheet) -> Text? {
  claim if result is some(figure) {
    true_figure(self, numbers) == some(figure.bytes)
  } else {
    true_figure(self, numbers) is none
  }

  @figure(numbers) catch _ { none }
}

// It's the printed `words` of a figure that are checked, so no other copy of it can drift from
// them.
pub fn Tie.check(self, words: Str, numbers: Sheet) -> Verdict {
  // A figure is flagged when it no longer rounds to its words or can't be calculated, and only
  // then.
  claim if @kind is not :highest(_) {
    match true_figure(self, numbers) {
      none => result is :incalculable(_)
      some(right) if right == words => result is :holds
      some(right) => result is :changed(offered) and offered == right
    }
  }

  // A claim of being highest holds just when its row is above every other ordinary one, so it fails
  // on a tie, and still goes the way that it did.
  claim if @kind is :highest(claimed) {
    (result is :holds)
      == (is_highest(@measure, numbers, claimed)
        and not has_turned(self, numbers)
        and not is_displaced(self))
  }

  // Missing data never counts as zero, or as anything else.
  claim every at in 0..numbers.rows.size {
    if @needs_row(numbers, at) and lacks_number(@measure, numbers, at) {
      result is :incalculable(_)
    }
  }

  // A tie is never judged by a row or a column that has only taken its name.
  claim if is_displaced(self) { result is :incalculable(_) }

  claim never panics
  claim terminates

  if @kind is :highest(row) {
    if @displaced_name() is some(name) { return :incalculable(:displaced(name)) }
    rank = check_highest(@measure, row, numbers) catch gap { return :incalculable(gap) }
    return @turn(rank, numbers) else rank
  }

  printed = @figure(numbers) catch gap { return :incalculable(gap) }
  figure = printed else panic("only a claim has no figure")
  if figure == words { :holds } else { :changed(figure) }
}

// A figure that was true is flagged by a revision just when its rounded value changes or is lost.
pub proof fn only_a_new_rounded_value_is_flagged(
  tie: Tie,
  words: Str,
  before: Sheet,
  after: Sheet,
) {
  require tie.kind is not :highest(_), tie.check(words, before) is :holds
  claim (tie.check(words, after) is :holds)
    == (rounded_value(tie, after) == rounded_value(tie, before))

  meaning.spelling_reads_back(rounded_value(tie, before) else 0, tie.rounding.places)
  meaning.spelling_reads_back(rounded_value(tie, after) else 0, tie.rounding.places)
}

// A summary row's numbers never affect a total or a claim of being highest.
pub proof fn summaries_change_nothing(tie: Tie, words: Str, one: Sheet, other: Sheet) {
  require tie.kind is not :value(_), one.columns == other.columns
  require meaning.differ_only_in_summaries(one.rows, other.rows)
  claim true_figure(tie, one) == true_figure(tie, other)
  claim is_true(tie, words, one) == is_true(tie, words, other)

  meaning.same_ordinary_rows(one.rows, other.rows)
}

spec fn Tie.needs_row(self, numbers: Sheet, at: Int) -> Bool {
  if @kind is :value(row) { numbers.find_row(row) == at } else { not numbers.rows[at].is_summary }
}

fn check_highest(measure: Measure, row: Str, numbers: Sheet) -> Verdict {
  claim (succeeds and result is :holds) == is_highest(measure, numbers, row)
  claim if succeeds {
    every at in 0..numbers.rows.size {
      numbers.rows[at].is_summary or not lacks_number(measure, numbers, at)
    }
  }

  claimed = numbers.find_row(row) else fail Gap.no_row(row)
  if numbers.rows[claimed].is_summary { fail Gap.summary(row) }
  values = measure.values(numbers)
  if is_above_the_rest(values, claimed) { return :holds }

  leaders = measures.leaders(values)
  others = leaders.filter(at => at != claimed).map(at => Text(numbers.rows[at].name))
  if leaders.has(claimed) { :tied(others) } else { :overtaken(others) }
}

// Nothing "rose fastest" if even the leader fell. If a new leader rose, it's the rank that's wrong.
fn Tie.turn(self, rank: Verdict, numbers: Sheet) -> Verdict? {
  (was, now) = (try @direction, try @direction_in(numbers))
  if now == was { return none }
  if rank is :overtaken([leader, ..]) and @measure.direction(numbers, leader) == was { return none }
  :turned(was, now)
}

fn is_above_the_rest(values: [Ratio?], claimed: Size) -> Bool {
  require claimed < values.size
  claim result
    == (values[claimed] is some(mine) and every at in 0..values.size {
      if at != claimed and values[at] is some(it) { mine.top * it.bottom > it.top * mine.bottom }
    })

  own = values[claimed] else return false
  for at, ranked in values {
    if at != claimed and ranked is some(other) and not own.is_above(other) { return false }
  }

  true
}

// Checks words that were approved against earlier numbers, which may have had a row that's now
// lost.
pub fn Tie.recheck(self, words: Str, compared: Comparison) -> Verdict {
  claim if @kind is not :value(_) and compared.lost_row is not none {
    result is :incalculable(_)
  } else {
    (result is :holds) == is_true(self, words, compared.latest)
  }

  // To go on without a row would be to count it as zero.
  if @kind is not :value(_) and compared.lost_row is some(gap) { return :incalculable(gap) }
  @check(words, compared.latest)
}

// The number behind a figure, before the story rounds it.
pub fn Tie.in_detail(self, numbers: Sheet) -> Text? {
  exact = try (@exact(numbers) catch _ { none })
  rounding.in_detail(@measure, exact)
}

// Whether the exact numbers behind a tie differ between two revisions, even if no reader could
// tell.
pub fn Tie.has_moved(self, before: Sheet, after: Sheet) -> Bool {
  is_same = match @kind {
    :value(row) => @measure.value(before, row).equals(@measure.value(after, row))
    :total => @measure.total(before).equals(@measure.total(after))
    :highest(_) => is_same_in_every_row(@measure, before, after)
  } catch _ {
    false
  }

  not is_same
}

fn is_same_in_every_row(measure: Measure, before: Sheet, after: Sheet) -> Bool {
  (was, now) = (values_by_name(measure, before), values_by_name(measure, after))
  was.size == now.size and now.all((name, value) => was.get(name)?.equals(value) == true)
}

fn values_by_name(measure: Measure, numbers: Sheet) -> Map<Text, Ratio> {
  var values = Map<Text, Ratio>()
  for at, ranked in measure.values(numbers) {
    if ranked is some(value) { values[name_key(numbers.rows[at].name)] = value }
  }

  values
}
