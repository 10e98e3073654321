// Random choices that are the same on every run.
let seed = 1;

export const below = (count) => (seed = (seed * 48_271) % 2_147_483_647) % count;
export const pick = (choices) => choices[below(choices.length)];
export const draw = (count, choices) => Array.from({ length: count }, () => pick(choices));
