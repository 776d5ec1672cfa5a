import ../workspace

// Draw this wherever the verdict is given.
pub view OneSidedWarning() {
  if workspace.warning is some(warning) {
    <p class="one-sided alert warning">{warning}</p>
  }
}
