import ./braille { Phrase }
import ./geometry { Rect, mm }

test "a page is written at its true size, with braille as circles and its print escaped" {
  var sheet = Page(Rect { left: 0, top: 0, right: 297 * mm, bottom: 210 * mm }, 3 * mm)
  sheet.draw(Line { points: [Point { x: 0, y: 50_500 }, Point { x: 1, y: 60_000 }], width: mm })
  sheet.draw(Line { points: [Point { x: 0, y: 90_000 }, Point { x: 0, y: 90_000 }], width: mm })
  sheet.write(Label { corner: Point { x: 0, y: 0 }, phrase: Phrase { print: "<", cells: [3] } })
  expect render(sheet, "f & g", mm) == """
    <svg xmlns="http://www.w3.org/2000/svg" width="297mm" height="210mm" viewBox="0 0 297 210">
    <title>f &amp; g</title>
    <style>@page \{ size: 297mm 210mm; margin: 0 }</style>
    <g fill="none" stroke="black" stroke-linecap="round" stroke-linejoin="round">
    <polyline stroke-width="1" points="0,50.5 0.001,60"/>
    <g fill="black" stroke="none"><circle cx="0" cy="90" r="0.5"/></g>
    </g>
    <g fill="black">
    <g><title>&lt;</title><circle cx="0.75" cy="0.75" r="0.75"/><circle cx="0.75" cy="3.25" r="0.75"/></g>
    </g>
    </svg>

    """
}
