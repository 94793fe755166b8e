.tomato { --skin: #e0402a; --leaf: #4f9d45; display: block; flex: none; width: var(--tomato-size, 1.75rem); height: auto; overflow: visible }
.tomato path { fill: none; stroke-linecap: round; stroke-linejoin: round }
.tomato .fruit { fill: var(--skin) }
.tomato .ribs { stroke: #000; stroke-opacity: 0.1; stroke-width: 3 }
.tomato .shine { stroke: #fff; stroke-opacity: 0.55; stroke-width: 5 }
.tomato .calyx { fill: var(--leaf); stroke: var(--leaf); stroke-width: 2 }
.tomato .stalk { stroke: var(--leaf); stroke-width: 6 }

.tomato[data-ripeness=green] { --skin: #a9c94d }
.tomato[data-ripeness=given_up] { --skin: #a39a92; --leaf: #7d8578; opacity: 0.6 }

.tomato[data-ripeness=unpicked] { --skin: transparent; --leaf: #6aa563 }
.tomato[data-ripeness=unpicked] .fruit { stroke: var(--leaf); stroke-width: 5; stroke-dasharray: 9 11 }
.tomato[data-ripeness=unpicked] :is(.ribs, .shine) { display: none }
