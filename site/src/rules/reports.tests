test describe {
  :unfinished(1200)          => "Can't finish: it ends 1,200 px past the bottom."
  :already_over              => "Never plays: it's over when the page opens."
  :instant                   => "Jumps: its end doesn't come after its start."
  :plays_unseen              => "Plays unseen: its block is out of sight the whole time."
  :stuck(7)                  => "Stays pinned: the pin ends 7 px past the bottom."
  :unreadable(:too_tall(30)) => "Never fully visible: it's 30 px taller than the screen."
  :unreadable(:faded)        => "Never fully visible: it's faded or wiped whenever it's all on screen."
  :unreadable(:cut_off)      => "Never fully visible: part of it is always off screen."
  :unreadable(:covered)      => "Never fully visible: a picture is drawn over it."
  :unreadable(:overlapped)   => "Never fully visible: it overlaps other text."
  :word_cut("Wow")           => "Word is cut: “Wow” doesn't fit on a line."
  :never_seen                => "Never seen: it's always hidden or off screen."
}

test summarize {
  :unfinished(1200)          => ("Can't finish: it ends past the bottom.", "by 1,200 px")
  :stuck(7)                  => ("Stays pinned: the pin ends past the bottom.", "by 7 px")
  :unreadable(:too_tall(30)) => ("Never fully visible: it's taller than the screen.", "by 30 px")
  :instant                   => ("Jumps: its end doesn't come after its start.", none)
}
