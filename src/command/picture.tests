// What the picture shows, and that each option reaches it.
import server/scenarios { CommandResult, read_file_bytes, run_command, write_file }
import ../chart
import ../deygout { Depth, Site }
import ../geometry
import ../link { Budget, Receiver }
import ../main { ridge, sketch, with_tool }
import ../section { View }
import ../terrain { Profile, Spacing }

test "a ridge casts a shadow" with scenarios {
  with_tool(() => {
    expect sketch("ridge -t 20 -f 900 -s 500") == [
      "OOOOOOOOOOOooooo",
      "OOOOOOOOoooooooo",
      "OOOOOOO##ooooooo",
      "OOOOOO####oooooo",
      "OOOOO######.....",
      "OOOO########....",
    ]
  })
}

test "at depth 0 there's no shadow" with scenarios {
  with_tool(() => {
    expect sketch("- -t 20 -f 900 -s 500 -d 0", input: ridge) == [
      "OOOOOOOOOOOOOOOO",
      "OOOOOOOOOOOOOOOO",
      "OOOOOOO##OOOOOOO",
      "OOOOOO####OOOOOO",
      "OOOOO######OOOOO",
      "OOOO########OOOO",
    ]
  })
}

test "the air that doesn't meet the need is grey, and the rest is as it was" with scenarios {
  with_tool(() => {
    expect sketch("ridge -t 20 -f 900 -s 500 {each("--need 45", "--need -55 --power -100")}") == [
      "OOOOOOOOOOOooooo",
      "OOOOOOOOooooooo-",
      "OOOOOOO##-------",
      "OOOOOO####------",
      "OOOOO######-----",
      "OOOO########----",
    ]
  })
}

// In centimetres. Low ridges whose crests make an arch have edges at many levels, and their shadow
// stays within the legend's colors. Each crest is just over 2 cm above its neighbors' path.
const arch =
  List.filled_by(41, i => terrain.Height(if i % 2 == 1 { 300 + 5 * i * (40 - i) / 8 } else { 0 }))

fn arch_picture(spacing: Spacing, depth: Depth, top: geometry.Y?) -> List<u8> {
  site = Site(Profile(arch, spacing), 257, 433.92, depth)
  chart.draw(site, View.of(site, top) else panic("there's air"), 40, 12).to_ppm()
}

test "each option reaches the picture" with scenarios {
  (arguments, spacing, depth, top) = each(
    ("", 1, 2, none),
    ("-s 30", 30, 2, none),
    ("--spacing 7 -d 0", 7, 0, none),
    ("-s 30 -d 1", 30, 1, none),
    ("-s 30 --depth 3", 30, 3, none),
    ("-s 30 -d 4", 30, 4, none),
    ("-s 30 -d 100", 30, 100, none),
    ("-s 30 --top 61.5", 30, 2, some(6150)),
  )
  with_tool(() => {
    write_file("arch", arch.map(height => "{geometry.metres(height)}").join("\n"))
    expect run_command("arch -t 2.57 -f 433.92 --width 40 --height 12 -o p {arguments}")
      == CommandResult {}
    expect read_file_bytes("p") == arch_picture(spacing, depth, top)
  })
}

// Otherwise the test above couldn't tell a wrong depth or spacing from the right one.
test "the arch looks different at each depth and spacing" {
  spacing = each(1, 30)
  pictures = [0, 1, 2, 3, 4, 5, 100].map(depth => arch_picture(spacing, depth, none))
  expect Set.of(pictures).size == 7
  expect not pictures.has(arch_picture(spacing + 1, 2, none))
}

test "the command's picture has the power, the need and the receivers" with scenarios {
  with_tool(() => {
    options = "--at 2000:2 --at 700:10 --power 10.004 --need 40.006 --width 480 --height 200"
    expect run_command("ridge -s 500 -t 20 -f 900 {options} -o p").exit_code == 0
    site = Site(Profile([0, 0, 9000, 0, 0], 500), 2000, 900.0, 2)
    view = View.of(site, none) else panic("there's air")
    receivers = [Receiver { distance: 2000, height: 200 }, Receiver { distance: 700, height: 1000 }]
    expect read_file_bytes("p")
      == chart.draw(site, view, 480, 200, Budget { power: 1000, need: 4001 }, receivers).to_ppm()
  })
}
