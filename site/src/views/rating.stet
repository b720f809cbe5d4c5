pub view Stars(count: Int) {
  <span class="stars" role="img" aria-label="{count} of 3 stars">
    <span class="won">{"★".repeat(count)}</span>
    {"☆".repeat(3 - count)}
  </span>
}
