/* The forecast sticks only within this, so it can't ride up over the stake and the captains. */
.drafting { display: flex; flex-direction: column; gap: inherit; }
