/* Where the masthead, the house and the workbench go, and how large the house is drawn.

   The house gets the height that the other two leave. So every height that adds to the page's is
   set here, and the other sheets read it. To change one, change it here, and the sums follow. If you
   add a row or a margin in another sheet, add it to its sum. */

/* These make the browser work each sum out once, and not for everything that's measured in --u. */
@property --house-units { syntax: "<number>"; inherits: true; initial-value: 1; }
@property --bars { syntax: "<length>"; inherits: true; initial-value: 0px; }

:root {
  /* The house from top to bottom, in units of its drawings. The roof's 104, a room's 108 and the 40
     between rooms are also the viewBox heights in art/roof.stet, art/interior.stet and between.stet. */
  --roof-units: 104;
  --over-rooms-units: 8;
  --room-units: 108;
  --between-units: 40;
  --under-rooms-units: 10;
  --stone-units: 18;
  --house-units: calc(
    var(--roof-units) + var(--over-rooms-units)
    + 5 * var(--room-units) + 4 * var(--between-units)
    + var(--under-rooms-units) + var(--stone-units)
  );

  --house-width: calc(744 * var(--u));
  --roof-and-stone-display: block;
  --floors-radius: 0;

  /* One unit. It's chosen so that the whole house fits the window, under 22 units of sky. */
  --u: clamp(0.58px, min(max(100dvh, 620px) / (var(--house-units) + 22), (100vw - 420px) / 830), 1.5px);

  --workbench-border: 1px;
  --workbench-top: 16px;
  --workbench-gap: 6px;
  --workbench-bottom: 16px;
  --refunds-height: 20px;
  --advice-font-size: 18px;
  --advice-ems: 4.05;
  --key-height: 42px;
  --key-gap: 8px;
  --tray-caption-height: 28px;
  --tray-height: calc(3 * var(--key-height) + 2 * var(--key-gap) + var(--tray-caption-height));
}

main {
  display: grid;
  grid-template: "masthead house" auto "workbench house" auto / 390px auto;
  justify-content: center;
  column-gap: calc(48 * var(--u));
  min-height: 100dvh;
  overflow-x: clip;
  isolation: isolate;
}

.toasts { --toasts-inset: 1rem 1rem auto auto; }

/* A phone has the masthead above the house, and the workbench below it. */
@media (width < 900px) {
  :root {
    --masthead-top: 6px;
    --workbench-top: 4px;
    --workbench-gap: 4px;
    --workbench-bottom: 12px;
    --refunds-height: 16px;
    --advice-font-size: 15px;
    --advice-ems: 2.9;
    --key-height: 38px;
    --key-gap: 7px;
    --tray-caption-height: 0px;
    --spare-height: 2.5px;

    /* This one only records what Stet's look gives a button on a touch screen. */
    --button-row-height: 44px;

    /* The masthead, and then the workbench: its edges, its four rows and the gaps between them. */
    --bars: calc(
      var(--masthead-top) + var(--button-row-height)
      + 2 * var(--workbench-border) + var(--workbench-top) + var(--workbench-bottom)
      + var(--button-row-height) + var(--refunds-height)
      + var(--advice-ems) * var(--advice-font-size) + var(--tray-height)
      + 3 * var(--workbench-gap) + var(--spare-height)
    );

    /* The house shrinks no further than this, and the page then scrolls. It just fits a phone that's
       760px high, so if a sum grows, the 760px below has to grow too. */
    --smallest-u: 0.53px;

    /* A phone shows only the middle of each room, so that the letters stay large enough to tap. */
    --u: min(100vw / 580, max(var(--smallest-u), (100svh - var(--bars)) / var(--house-units)));

    /* This is about the workbench's height, so that a peg isn't scrolled to underneath it. */
    scroll-padding-bottom: 250px;
  }

  main {
    grid-template: "masthead" auto "house" 1fr "workbench" auto / min(100%, max(394px, 744 * var(--u)));
  }
}

/* A short phone's house loses its roof, its stone and some floor, and its bars are tighter. */
@media (width < 900px) and (520px < height < 760px) {
  :root {
    --roof-units: 0;
    --over-rooms-units: 5;
    --room-units: 90;
    --stone-units: 0;

    /* The 1990s' repairs hang their tags here. */
    --under-rooms-units: 17;

    --house-width: 100%;
    --roof-and-stone-display: none;
    --floors-radius: 8px 8px 0 0;

    --masthead-top: 0px;
    --workbench-top: 2px;
    --workbench-gap: 2px;
    --workbench-bottom: 8px;
    --advice-ems: 2.7;
    --key-height: 36px;
    --key-gap: 6px;
    --spare-height: 1.5px;

    /* At this size the game just fills a phone that's 600px high, which README.md promises will do.
       So if one height grows, another has to shrink. page_tests/screens.tests checks the fit. */
    --smallest-u: 0.5px;
  }

  /* With no roof to hang over, Share's toast would cover the 1950s. */
  .toasts { --toasts-inset: -6px 1rem auto auto; }
}
