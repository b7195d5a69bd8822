pub module

import ./wheat { Wheat }

// A wheat's letter on its color, and then its name.
pub view WheatName(wheat: Wheat) {
  <span class="wheat-name wheat-{wheat.name}">{wheat.title}</span>
}
