// What a correction does to a story's byline and source line, as editors and readers both see it.
import messages
import ../../share/credits { CreditChange }

table Say                           | text: Literal? {
  byline(was: Text, now: Text)      | `Byline: was <del>{was}</del>, now <ins>{now}</ins>`
  table_title(was: Text, now: Text) | `Table’s title: was <del>{was}</del>, now <ins>{now}</ins>`
  source(was: Text, now: Text)      | `Source: was <del>{was}</del>, now <ins>{now}</ins>`
}

Say is translated

pub view CreditChanges(changes: List<CreditChange>) {
  for change in changes {
    <p class="credit-change">
      for at, part in say_parts(message(change)) key at {
        if part.tag == "del" {
          <del>{part.text}</del>
        } else if part.tag == "ins" {
          <ins>{part.text}</ins>
        } else {
          {part.text}
        }
      }
    </p>
  }
}

fn message(change: CreditChange) -> Say {
  match change.credit {
    :byline => :byline(change.was, change.now)
    :table_title => :table_title(change.was, change.now)
    :source => :source(change.was, change.now)
  }
}
