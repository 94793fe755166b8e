// The heading of a dialog that's read before anything in it is pressed. A dialog opens scrolled to
// whatever has the focus, so this takes it. A stray Enter or space then presses nothing, either.
pub view DialogTitle(children: view()) { <h2 tabindex="-1" autofocus>children()</h2> }
