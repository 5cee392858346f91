pub view Masthead() {
  <header>
    <h1>"One Sign, " <em>"Five Decades"</em></h1>
    <p class="tagline">
      "One nursery wall, and a lifetime of small accidents. "
      "Leave a real word in every room, and the house lights up."
    </p>
  </header>
}
