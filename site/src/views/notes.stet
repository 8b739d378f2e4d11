// A few words on how to use the page, and on what its figures mean.
import ../rules/equal_area { tolerance_percent }

pub view Notes() {
  <footer>
    <section>
      <h2 class="eyebrow">"Bending"</h2>
      <p>
        "A parallel's length is measured against the globe's equator, and its spacing against the "
        "spacing on the globe. Its height is all the spacing below it, added up. Spacing never "
        "reaches zero, so the parallels stay in order and the map can't fold."
      </p>
    </section>
    <section>
      <h2 class="eyebrow">"The area check"</h2>
      <p>
        "Areas are true where length × spacing is the cosine of the latitude. That's checked "
        "between each degree and the next, and the label appears only if all 90 checks are within "
        "{tolerance_percent}%. The ellipses may still be squashed, but they're all the same size."
      </p>
    </section>
    <section>
      <h2 class="eyebrow">"Keys"</h2>
      <p>
        "The arrow keys move a handle, a pin or the globe, and Shift makes the steps ten times as "
        "large. Escape takes back the drag of a handle or a pin. Ctrl+Z or ⌘Z undoes a change to "
        "the projection."
      </p>
    </section>
  </footer>
}
