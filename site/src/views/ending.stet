// The office's answer to the growers, and a note on how the page works.
import icons { Icon }
import ../rules/study { field_count }

pub view Ending() {
  <footer class="ending">
    <h2>"That's why we plant so many little plots"</h2>
    <ul>
      <li>
        <Icon name={icons.repeat}/>
        <h3>"We repeat"</h3>
        <p>"so that no wheat lives or dies by one patch, and so that we can measure the noise."</p>
      </li>
      <li>
        <Icon name={icons.shuffle}/>
        <h3>"We shuffle"</h3>
        <p>"so that a pattern we can't see doesn't keep favoring the same wheat."</p>
      </li>
      <li>
        <Icon name={icons.layout_grid}/>
        <h3>"We block"</h3>
        <p>"so that wheats are compared with their neighbors, and a real lead stands out."</p>
      </li>
    </ul>
    <p class="moral">
      "And when our report says “no clear winner,” we aren't dodging the question. We're refusing to "
      "let the field answer it for you."
    </p>
    <details>
      <summary>"How this page works"</summary>
      <p>
        "The office, the wheats and the fields are made up. A plot's yield is its wheat's true yield, "
        "plus its soil, plus a little luck. The layouts in a chapter all get the same {field_count} "
        "fields, with the same soil and luck in each spot."
      </p>
      <p>
        "The noise is the least significant difference at 5%, from an analysis of variance that "
        "allows for any blocks. A wheat wins only if it leads every other by more than that, and has "
        "at least four plots, so it takes four blocks to name a winner. The verdict never "
        "sees the soil or the true yields."
      </p>
      <p>
        "A report pools its fields by treating all their blocks as one trial, with one set of "
        "averages and one noise. Report 7 has field 7 and those that follow, and field 1 follows "
        "field {field_count}. So neighboring reports share fields, and aren't independent trials. "
        "Real wheats, unlike ours, don't rank alike everywhere. They differ in how they take a soil "
        "or a season, which is why real trials run at many sites for several years."
      </p>
      <p>
        "A bushel an acre is 0.06725 tonnes a hectare. Yields are converted before they're rounded, "
        "and the unit never changes a winner or a star."
      </p>
    </details>
  </footer>
}
