// The reader's own field, in four big plots that she can drag into any order.
import extra/sortable { Sortable }
import office/badge { WheatName }
import office/figures { weight }
import office/wheat { Wheat }
import ../reader
import ../rules/planting { Pattern }

fn rearrange(move: sortable.Move<Wheat>) {
  var wheats = copy reader.own.pattern.wheats
  move.apply(edit wheats, wheat => wheat)
  reader.arrange(Pattern.of(wheats) else panic("a move keeps every wheat"))
}

pub view Quarters() {
  if reader.own.is_harvested {
    <ul class="quarters" aria-label="Your harvest" class.reaping={reader.harvest.running}>
      for wheat in reader.own.pattern.wheats key wheat {
        <li><Quarter wheat={wheat}/></li>
      }
    </ul>
  } else {
    <Sortable
      class="quarters"
      items={reader.own.pattern.wheats}
      id={wheat => wheat}
      name={wheat => wheat.title}
      label="Your field"
      flow={:across}
      on.move={rearrange(value)}
    >
      view row(wheat) { <Quarter wheat={wheat}/> }
    </Sortable>
  }
}

view Quarter(wheat: Wheat) {
  <div class="quarter wheat-{wheat.name}">
    if not reader.own.is_harvested or reader.harvest.running {
      <div class="crop">
        for row in 0..5 { <i style.--row={row}></i> }
      </div>
    }
    if reader.harvest.running { <img class="combine" src="/combine.svg" alt=""/> }
    <div class="stake">
      <WheatName wheat={wheat}/>
      if reader.own.is_harvested and not reader.harvest.running {
        <div class="weight">{weight(reader.own_trial.harvest.total(wheat), reader.unit)}</div>
      }
    </div>
  </div>
}
