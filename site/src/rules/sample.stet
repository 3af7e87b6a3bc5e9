// The story that a new visitor sees. It works on a desktop, and goes wrong on the smaller screens.
import ./presets { Preset, reaching }
import ./screens { vh }
import ./story { Anchor, Block, Content, Effect, Picture, Pin, Story, Words }
import ./typeset { Style }

const opening = "For forty-one years, Mara Quill climbed the same 212 steps at dusk to light the lamp on Skerry Point."

const memory = "“The night of the great storm, the power failed at nine. I turned the lens by hand until sunrise, and counted the boats home one by one. There were eleven. I still know all their names.”"

pub fn lighthouse() -> Story {
  Story {
    blocks: [
      Block {
        id: 1,
        content: words(:heading, "The Last Lighthouse"),
        effects: [Preset.fade_away.effect(11)],
      },
      Block {
        id: 2,
        content: :picture(Picture {
          name: "Skerry Point",
          source: :scene(:lighthouse),
          shape: :square,
        }),
        pin: Pin { distance: vh(40) },
        effects: [
          Effect {
            ..Preset.zoom_in.effect(12),
            start: Anchor { event: :page_top },
            end: :at(Anchor { event: :pin_ends }),
          },
        ],
      },
      Block { id: 3, content: words(:paragraph, opening), effects: [Preset.fade_up.effect(13)] },
      Block {
        id: 4,
        content: :picture(Picture {
          name: "The great storm",
          source: :scene(:storm),
          shape: :full,
        }),
        pin: Pin { distance: vh(60) },
        effects: [Preset.wipe_in.effect(14)],
      },
      // On a phone, the quote's first lines have gone by the time that it has slid in.
      Block {
        id: 5,
        content: words(:quote, memory),
        effects: [Effect { ..Preset.slide_in.effect(15), end: :at(reaching(:bottom_reaches, 50)) }],
      },
      Block {
        id: 6,
        content: words(:heading, "Then, morning"),
        pin: Pin { distance: vh(50) },
        effects: [Preset.come_and_go.effect(16)],
      },
      Block {
        id: 7,
        content: :picture(Picture {
          name: "The boats at dawn",
          source: :scene(:dawn),
          shape: :square,
        }),
      },
      // Only a desktop has enough room below this for it to rise so far.
      Block {
        id: 8,
        content: words(:quote, "Climb the steps yourself.\nOpen May to October."),
        effects: [
          Effect {
            ..Preset.fade_up.effect(18),
            name: "Last call",
            end: :at(reaching(:bottom_reaches, 88)),
          },
        ],
      },
    ],
  }
}

fn words(style: Style, text: Str) -> Content { :words(Words { text, style }) }
