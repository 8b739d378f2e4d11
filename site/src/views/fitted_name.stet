// A name that loses its middle if there's no room for all of it.
import browser
import ../drawing/labels

// It's fitted again whenever the ancestor that matches `resized_with` changes size.
pub view FittedName(name: Str, resized_with: Str) {
  <span key={name} dir="auto" on.mount={keep_fitted(element, name, resized_with)}></span>
}

// A name is drawn as one piece of text, or the browser couldn't order and join its letters. So its
// middle is cut out by measuring, which styles can't do.
fn keep_fitted(label: HTMLElement, name: Text, resized_with: Str) {
  // What's left of a name runs the same way as the whole of it.
  label.text_content = name
  label.dir = window.get_computed_style(label).direction

  ancestor = label.closest(resized_with) else panic("the name is inside that")
  ResizeObserver(_ => fit(label, name)).observe(ancestor)
}

fn fit(label: HTMLElement, name: Str) {
  shorter = labels.shortenings(name)
  if not overflows_with(label, name) or shorter.is_empty() { return }
  first_to_fit = shorter.partition_point(text => overflows_with(label, text))
  label.text_content = shorter[min(first_to_fit, shorter.size - 1)]
}

fn overflows_with(label: HTMLElement, text: Str) -> Bool {
  label.text_content = text
  label.scroll_width > label.client_width
}
