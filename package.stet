stet 56 sha384:658c0ceddce032c2ec93ad0d6c2df790ca35b82e3f3ce2910de0543e517042ed50e513aa28f6096ac7d51be6bb79e9c1

// The sites that the page may load from or send to. It checks each address against this as it runs (stet doc NEEDS, Pages).
limits site
  may connect to self

  // Every change to the tape goes through the one function that's proved to lose no floor.
  only site/src/reel may use site/src/reel.stet except site/src/reel.tape, site/src/reel.change

  // Nothing that's done to the tape, or by a view, can write over a kept groove.
  only site/src/session, site/src/shelf may use Storage.set

  // A button can't scroll the page without shielding its spot. Help's sheet of keys and the table
  // are Stet's own parts, which come with the means to scroll.
  only site/src/scrolling, site/src/help, deps/extra.data_table may use Window.scroll, Window.scroll_to, Window.scroll_into_view

ui site/
