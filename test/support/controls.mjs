// Selectors for the controls that several scripts click.

export const night = weekday => `.night[aria-label^="${weekday}"]`;
export const suggestion = ".suggestion button";
export const highmoor = ".dock li:first-child button", central = ".dock li:last-child button";

// Wednesday has the most late trucks, and its replay has the most to show.
export const wednesdaysReplay = [night("Wednesday"), suggestion];
