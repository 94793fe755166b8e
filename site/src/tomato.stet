// The app's one drawing. It's as wide as its parent's --tomato-size.

// A tomato is ripe once it's weighed, and green while it waits. The outline stands for one that
// hasn't been picked yet, and a faded one has been given up.
pub type Ripeness = ripe | green | unpicked | given_up

pub view Tomato(ripeness: Ripeness = :ripe) {
  <svg class="tomato" data-ripeness={ripeness.name} viewBox="0 0 100 92" aria-hidden="true">
    <path
      class="fruit"
      d="M50 20C64 9 97 16 97 52C97 77 76 90 50 90C24 90 3 77 3 52C3 16 36 9 50 20Z"
    />
    <path class="ribs" d="M36 27C25 42 26 68 36 84M64 27C75 42 74 68 64 84"/>
    <path class="shine" d="M14 50C14 41 17 35 23 30"/>
    <path
      class="calyx"
      d="M50 15L33 9L39 19L23 25L41 27L40 39L50 29L62 38L60 26L77 24L61 18L67 9Z"
    />
    <path class="stalk" d="M50 20C49 13 51 7 56 3"/>
  </svg>
}
