.doughnut { display: block; flex: none; width: var(--doughnut-size, 4rem); height: auto; aspect-ratio: 1 }
circle, path { fill: none; stroke-linecap: round; stroke-linejoin: round }

/* Each layer is a circle with a thick stroke, so filling it in closes the hole. */
.crust { color: #c4873f; stroke: currentColor; stroke-width: 34 }
.dough, .lobes { color: #e7b267; stroke: currentColor; stroke-width: 32 }
.lobes { stroke-width: 26; stroke-dasharray: 0 10 }
.icing, .drips { color: var(--icing); stroke: currentColor; stroke-width: 22 }
.drips { stroke-width: 19; stroke-dasharray: 2 9 4 9 1 8.33 }
.shape-filled :is(.crust, .dough, .icing) { fill: currentColor }
.ridge { stroke: #7a4a1d55; stroke-width: 2 }
.shine { stroke: #ffffff59; stroke-width: 4 }

.icing-honey { --icing: #f7d9a0 }
.icing-vanilla { --icing: #fff6e5 }
.icing-chocolate { --icing: #5d3420; --drizzle: #fff6e5 }
.icing-pink { --icing: #f78fb3; --drizzle: #fff }
.icing-maple { --icing: #b9722f; --drizzle: #fff6e5 }
.icing-lemon { --icing: #fbe45c; --drizzle: #fff }
.icing-berry { --icing: #8459b5; --drizzle: #fff }
.icing-green { --icing: #a3c472 }

.jam { fill: #c2183f }
.drizzle { stroke: var(--drizzle, #5d3420); stroke-width: 2.2 }
.topping-sprinkles .bits { stroke: #fff; stroke-width: 2.8 }
.topping-sprinkles .bits-1 { stroke: #38b6e8 }
.topping-sprinkles .bits-2 { stroke: #ffd23f }
.topping-sprinkles .bits-3 { stroke: #4cc38a }
.topping-sprinkles .bits-4 { stroke: #ef476f }
.topping-sugar .bits { stroke: #fff; stroke-width: 2; stroke-dasharray: 0 4.8 }
.topping-nuts .bits { stroke: #7d4a22; stroke-width: 4; stroke-linecap: square; stroke-dasharray: 1 9 }
.topping-flakes .bits { stroke: #fff; stroke-width: 2; stroke-linecap: square }
.icing-chocolate.topping-nuts .bits, .icing-vanilla.topping-flakes .bits { stroke: #d9ad72 }
