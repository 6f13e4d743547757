import ./call { Kind }
import ./game
import ./wording { plural_of }

pub view PractiseButton(kind: Kind) {
  <button
    class="small practise"
    aria-label="Practise {plural_of(kind)}"
    on.click={game.practise(kind)}
  >
    "Practise"
  </button>
}
