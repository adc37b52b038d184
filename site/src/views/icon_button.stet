import markup

// A button that has only an icon, and shows its label as a tooltip.
pub view IconButton(label: Str, children: view(), ...button) {
  <button class="ghost icon small" aria-label={label} data-tip={markup.attribute_text(label)} ...>
    children()
  </button>
}
