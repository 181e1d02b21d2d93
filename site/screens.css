/* The sizes of screen that the page is laid out for. A sheet names one, as in `@variant phone { … }`,
   and the build writes out its media query.

   Browsers can't name a media query, so this uses the Tailwind syntax that Stet builds in. The import
   turns that on, and the empty theme keeps all of Tailwind's own styles out. */
@import "tailwindcss/theme.css";
@theme { --*: initial }

/* A phone, where everything shrinks so that the mat and the paper both fit in 390 by 664. */
@custom-variant phone (@media (max-width: 600px));

/* On a phone or a small tablet the paper is under the mat, and on anything wider it's beside it. */
@custom-variant stacked (@media (max-width: 740px));
@custom-variant side-by-side (@media (min-width: 741px));

/* Tall enough to give up some room to the coach, as a phone on its side isn't. */
@custom-variant tall (@media (min-height: 600px));

/* A laptop is anything wider than a tablet. */
@custom-variant up-to-tablet (@media (max-width: 1000px));
@custom-variant laptop (@media (min-width: 1001px));

/* A laptop that's short of height, where the mat and an explanation have to fit in 1366 by 650. */
@custom-variant short-laptop (@media (min-width: 1001px) and (max-height: 900px));
