.entry { display: grid; padding-block: 0.25rem; text-align: left; }
