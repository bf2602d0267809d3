// corrections.tests has the drafts themselves. These check which reason is given for leaving one.
import ./pairings { Pairing, row_pairing }
import ./sheet { homes, homes_of, rents_at }
import ./ties { fastest }
import ./wording { Body, saying }

// The story's first tie has to be overtaken in the `latest` table.
fn drafted(story: Wording, earlier: Sheet, latest: Sheet, made: [Pairing] = []) -> Text {
  :overtaken(leaders) = story.ties[0].check("", latest) else panic("it isn't overtaken")
  context = Context { written: story, earlier, latest, roster: Roster(latest, made) }
  written_in(story, story.ties[0], leaders, context).body
}

fn about(row: Name, body: Str) -> Wording { saying(Body(body), [:highest(row)]) }

test "a claim is left for a person for the reason that its words give" {
  (body, doubt) = each(
    ("[[1|Coahuila encabeza]], seguido de Jalisco.", Doubt.already_named),
    ("[[1|Coahuila encabeza]], con 120.", Doubt.says_more_of_old),
    ("Coahuila [[1|encabeza]].", Doubt.not_plainly_named),
    ("La [[1|Coahuila industrial encabeza]].", Doubt.follows_an_article),
  )

  expect drafted(about("Coahuila", body), homes(), homes(jalisco: 130)) fails e and e == doubt
}

test "a claim is left for a person for the reason that the leaders' names give" {
  (was, now, doubt) = each(
    (Name("México"), Name("Jalisco"), Doubt.may_be_the_country),
    (Name("Sonora"), Name("Puebla [1]"), Doubt.breaks_the_mark),
    (Name("Sonora"), Name("Baja California"), Doubt.too_long),
  )

  story = about(was, "[[1|Gana {was}]] ".pad_end(30_000, 'a'))
  expect drafted(story, homes_of([(was, 2), (now, 1)]), homes_of([(was, 2), (now, 3)])) fails e
    and e == doubt
}

test "a claim is left for a person if the new leader has taken the name in its words" {
  (earlier, latest) = (homes_of([("Norte", 2)]), homes_of([("Norte", 2), ("Sonora", 3)]))
  made = [row_pairing("Sonora", "Norte")]
  expect drafted(
    about("Norte", "[[1|Gana Sonora]]"),
    earlier,
    latest,
    made,
  ) fails Doubt.reads_the_same
}

test "a claim is left for a person if two rows overtake it together" {
  expect drafted(
    about("Coahuila", "[[1|Coahuila encabeza]]"),
    homes(),
    homes(130, 130),
  ) fails Doubt.several_leaders
}

test "a claim about a fall is left for a person" {
  tie = Tie { ..fastest, kind: :highest("Jalisco"), direction: :fall }
  story = Wording { headline: "Rentas", body: "[[1|Jalisco bajó menos]]", ties: [tie] }
  expect drafted(story, rents_at(99, 95), rents_at(94, 95)) fails Doubt.not_from_rise_to_rise
}
