// Draws what one screen shows at a scroll position. It has no state and no transitions, so the way
// to that position can't show.
import ../state/photos
import ../rules/layout { Appearance, Layout, Placed }
import ../rules/look { whole }
import ../rules/sizing { Extent }
import ../rules/story { Picture }
import ../rules/typeset { Setting, Style }
import ./numbers { ratio }

pub view Viewport(page: Layout, scroll: Int) {
  <svg class="viewport" viewBox="0 0 {page.screen.width} {page.screen.height}" aria-hidden="true">
    for placed in page.blocks {
      <Drawn placed={placed} seen={placed.appearance(page.screen, scroll)}/>
    }
  </svg>
}

view Drawn(placed: Placed, seen: Appearance) {
  live scale = ratio(seen.scale, whole)
  live left = F64(seen.left) + ratio(placed.extent.width * (whole - seen.scale), 2 * whole)
  live top = F64(seen.top) + ratio(placed.extent.height * (whole - seen.scale), 2 * whole)

  <g
    data-block={placed.id}
    transform="translate({@left} {@top}) scale({@scale})"
    opacity={ratio(seen.opacity, whole)}
    style.clip-path="inset(0 {ratio(seen.cover, 100)}% 0 0) fill-box"
  >
    match placed.content {
      :words(words) => if placed.extent.setting is some(setting) {
        <Lines setting={setting} kind={words.style}/>
      }
      :picture(picture) => <Image picture={picture} extent={placed.extent}/>
      :space(_) => {}
    }
  </g>
}

view Lines(setting: Setting, kind: Style) {
  for i, line in setting.lines key i {
    <text
      class="words-{kind.name}"
      x={if kind.is_centered() { setting.width / 2 } else { 0 }}
      y={i * setting.line_height + setting.line_height / 2}
      font-size={setting.font_size}
      text-anchor={if kind.is_centered() { "middle" } else { "start" }}
    >
      {line.text}
    </text>
  }
}

view Image(picture: Picture, extent: Extent) {
  live address = photos.url_of(picture.source)

  if @address is some(url) {
    <image
      href={url}
      width={extent.width}
      height={extent.height}
      preserveAspectRatio="xMidYMid slice"
    />
  } else {
    <rect width={extent.width} height={extent.height} fill="#d9d2c5"/>
  }
}
