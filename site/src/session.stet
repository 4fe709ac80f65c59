// Keeps the tape in the tab, through a reload and through leaving the page.
