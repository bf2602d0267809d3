// Two versions of a story, with the words that differ highlighted.
import extra/diff_view
import extra/prose_diff { Paragraph, Span }
import ../../share/wording { Article }

pub view ArticleDiff(before: Article, after: Article) {
  <diff_view.Prose class="diff" before={paragraphs(before)} after={paragraphs(after)}/>
}

fn paragraphs(article: Article) -> List<Paragraph> {
  headline = Paragraph { kind: :heading(2), spans: [Span { text: article.headline }] }
  [headline] + article.paragraphs.map(text => Paragraph { spans: [Span { text }] })
}
