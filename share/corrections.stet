// Drafts a story's wording anew from revised numbers. What can't be mended safely is left as it is,
// and so stays flagged until a person rewords it.
import ./comparison { Comparison }
import ./new_leader { Context }
import ./roster { Roster }
import ./ties { Tie }
import ./wording { Wording }

// The story was written from the earlier numbers.
pub fn corrected(story: Wording, compared: Comparison) -> Wording {
  context = Context {
    written: story,
    earlier: compared.renamed(),
    latest: compared.latest,
    roster: Roster(compared.latest, compared.made),
  }

  var draft = story
  for tie in story.ties {
    // No figure is blank, so this gives each one that can be calculated.
    mended = match tie.recheck("", compared) {
      :changed(figure) => with_new_figure(draft, tie, figure)
      :overtaken(leaders) => some(new_leader.written_in(draft, tie, leaders, context)) catch _ {
        none
      }
      else => none
    }

    if mended is some(better) { draft = better }
  }

  draft
}

fn with_new_figure(story: Wording, tie: Tie, figure: Text) -> Wording? {
  // If the sign has turned, then so must a word such as "rose".
  story.reworded(tie, words => if words.starts_with("-") == figure.starts_with("-") {
    figure
  } else {
    words
  })
}
