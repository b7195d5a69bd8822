import ../rules/wheat { Wheat }

// A wheat's letter on its color, and then its name.
pub view WheatName(wheat: Wheat) {
  <span class="wheat-name wheat-{wheat.name}" data-letter={wheat.letter}>{wheat.title}</span>
}
