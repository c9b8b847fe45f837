// Asks the browser which words the pointer is on or has dragged across. It goes by the
// `data-paragraph` and `data-word` that choosable.stet draws.
import browser

pub fn word_under(click: PointerEvent) -> Size? {
  position_in(try document.element_from_point(click.client_x, click.client_y), "data-word")
}

// `from` and `to` count bytes from the start of the paragraph that the drag starts in.
pub data Drag { paragraph: Size, from: Int, to: Int }

// The browser's selection, if it starts in one of the area's paragraphs.
pub fn drag_in(area: HTMLElement) -> Drag? {
  selection = try document.get_selection()
  if selection.is_collapsed { return none }
  dragged = selection.get_range_at(0)
  if not area.contains(dragged.start_container) { return none }
  start =
    try (dragged.start_container.as<HTMLElement>() else dragged.start_container.parent_element)
  element = try start.closest(":has(> [data-paragraph])")?.query_selector("[data-paragraph]")
  paragraph = try position_in(element, "data-paragraph")

  lead = Range()
  lead.set_start(element, 0)
  lead.set_end(dragged.start_container, dragged.start_offset)
  from = lead.to_string().size
  lead.set_end(dragged.end_container, dragged.end_offset)
  Drag { paragraph, from, to: lead.to_string().size }
}

fn position_in(element: Element, attribute: Str) -> Size? {
  Size.of(try element.get_attribute(attribute)?.to_int())
}
