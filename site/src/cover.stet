// A clear cover that lies over the floor while any menu or choice is open. It takes the press that
// closes that, so the press draws nothing. cover.css finds out when one is open, so no menu has to
// say, even one that's added later.
//
// The shield in scrolling.stet does a similar job for a double tap. It's there because package.stet
// lets only that file use the viewport.
pub view Cover() {
  <div class="cover"></div>
}
