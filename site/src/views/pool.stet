// The words and controls of the chapter in which several fields make one report.
import ../reader

pub view Pool() {
  to_match = reader.score_to_match

  <p>
    "You still have to order seed. So our report " <dfn>"pools"</dfn> " several fields, and judges "
    "all their blocks as one trial. A "
    <dfn>"star"</dfn>
    " marks each wheat that no other leads by "
    "more than the noise, and a lone star wins. Pick a field in the table to see it on the map."
  </p>
  <p>
    "From one field, our surveyor gets {to_match} right winners. How many fields do your "
    "blocks need to match that?"
  </p>
  <div class="row" role="group" aria-labelledby="span-label">
    <span id="span-label">"Fields in each report"</span>
    <div class="segmented">
      for span in 1..=5 {
        <button
          aria-label={span.with_noun("field", "fields")}
          aria-pressed={reader.span == span}
          on.click={reader.set_span(span)}
        >
          "{span}"
        </button>
      }
    </div>
  </div>
}
