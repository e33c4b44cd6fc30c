marble
╲●╱       |╲ ╱●      |╲ ╱       |╲ ╱       |╲ ╱       |
 ║╲       | ║╲       | ║╲ ●     | ║╲       | ║╲       |
 ║ ╲______| ║ ╲______| ║ ╲______| ║ ╲____●_| ║ ╲______|
ramp
          | ●        |          |          |
█▆▄▂      |█▆▄▂      |█▆▄▂   ●  |█▆▄▂      |
█████▇▅▃▂▁|█████▇▅▃▂▁|█████▇▅▃▂▁|█████▇▅▃▂▁|
skittle
     O    |     O    |       O  |          |
    ▟█▙   |    ▟█▙   |    ▟█▛   |          |
    ▜█▛   | ●  ▜█▛   |   ●▜▛    |   ▟██▙▄O |
seesaw
▄▄       ┊|●        ┊|         ┊|        ▄▄|
  ▀▀▄▄   ┊|▀▀▀▄▄▄   ┊|▄●▄▄▄▄▄▄▄┊|    ▄▄▀▀  |
    ╱╲▀▀▄┊|    ╱╲▀▀▀┊|    ╱╲    |▄▄▀▀╱╲    |
dominoes
          |          |          |          |          |
┃ ┃ ┃ ┃ ┃ | ╱┃ ┃ ┃ ┃ |    ╱ ╱┃ ┃|        ╱ |          |
┃ ┃ ┃ ┃ ┃ |╱ ┃ ┃ ┃ ┃ |▂▁▂╱ ╱ ┃ ┃|▂▁▂▁▂▁▂╱  |▂▁▂▁▂▁▂▁▂▁|
spoon
          |      ╲●╱ |      ╲_╱●|      ╲_╱ |
━━━━━━╲●╱ |  ▁▂▄━▀   |  ▁▂▄━▀   |  ▁▂▄━▀   |
   ╱╲     |━▀ ╱╲     |━▀ ╱╲     |━▀ ╱╲     |
mug
 ╭▐██▌┄┄┄┄|   ╭▐██▌┄┄|       ╭┄┄|       ╭┄┄|
 ╰▝██▘    |   ╰▝██▘  |     ╭▐██▌|       ┊  |
▀▀▀▀▜     |▀▀▀▀▜     |▀▀▀▀▜╰▝██▘|▀▀▀▀▜ ▐██▌|
toaster
   ▄▄ ▄▄  |          |   ^^ ^^  |  ^██^██^ |   ▒▒ ▒▒  |
━┫██████▌ | ▐██████▌ | ▐██████▌ |━┫██████▌ |━┫██████▌ |
 ▐██████▌ |━┫██████▌ |━┫██████▌ | ▐██████▌ | ▐██████▌ |
pulley
  ╭(+)┄╮  |  ╭(x)┄╮  |  ╭(+)┄╮  |  ╭(x)┄╮  |
  █    ┊  |  ┊    ┊  |  ┊    █┄┄|  ┊    █┄┄|
┄┄╯    █┄┄|┄┄█    █┄┄|┄┄█       |┄┄█       |
trapdoor
┄┄╮  ●    |┄┄╮       |┄┄╮       |┄┄╮       |
 ▛╧━━━━━▜ | ▛╧╲ ●  ▜ | ▛┃     ▜ | ▛┃     ▜ |
 ▌        | ▌  ╲     | ▌┃    ●  | ▌┃       |
boot
┄┄┄┄o     |┄┄┄┄o     |┄┄┄┄o▄▄  ▄|┄┄┄┄o     |
 ██╱      |    ██    |     ▀████|     ██ ▄ |
 ███▙▄    |    ███▙▄ |       ▀▀▀|     ▀███▘|
lighter
          |     *    |     ▲^^^^|          |
┄┄┄┄o▄▖   |┄┄┄┄o▄▖   |┄┄┄┄o▄▖   |    o▄▖   |
    ███   |    ███   |    ███   |┄┄┄╯███   |
fuse
          | *        |    *     |          |          |
 ╭─╮ ╭─╮  |*▲─╮ ╭─╮  | ..*▲╭─╮  | ... ..* *|          |
─╯ ╰─╯ ╰──|.  ╰─╯ ╰──|.  .─╯ ╰──|.  ... .▲─|. .:. .:. |
cannon
╮         |*         |        ~ |        ~ |
╰▐█████▌  |╰▐█████▌  |▐█████▌**●| ▐█████▌  |
  (O)     |  (O)     | (O)      |  (O)     |
kettle
  ╭──╮    |  ╭──╮    |  ╭──╮  ~ |  ╭──╮ ~~~|  ╭──╮    |
 ▟████▙▞  | ▟████▙▞  | ▟████▙▞  | ▟████▙▞~ | ▟████▙▞  |
 ▜████▛   |^▜████▛^  |^▜████▛^  |^▜████▛^  | ▜████▛   |
balloon
          |          |  ▟███▙   |  ▜███▛   |  ▜███▛   |
   ▗▄▖    |  ▗███▖   |  ▝▜█▛▘   |   ╲▄╱┄┄┄┄|   ╲▄╱┄┄┄┄|
   ╲▄╱┄┄┄┄| ^^╲▄╱┄┄┄┄| ^^╲▄╱┄┄┄┄|   ^^^    |          |
honey
 ▗▄▄▄▄▄▄▖ | ▗▄●▄▄▄▄▖ | ▗▄▄▄▄▄▄▖ | ▗▄▄▄▄▄▄▖ | ▗▄▄▄▄▄▄▖ | ▗▄▄▄▄▄▄▖ | ▗▄▄▄▄▄▄▖ | ▗▄▄▄▄▄▄▖ |
 ▐▒▒▒▒▒▒▌ | ▐▒▒▒▒▒▒▌ | ▐▒●▒▒▒▒▌ | ▐▒▒●▒▒▒▌ | ▐▒▒▒▒▒▒▌ | ▐▒▒▒▒▒▒▌ | ▐▒▒▒▒▒▒▌ | ▐▒▒▒▒▒▒▌ |
 ▝▒▒▒▒▒▒__| ▝▒▒▒▒▒▒__| ▝▒▒▒▒▒▒__| ▝▒▒▒▒▒▒__| ▝▒▒▒●▒▒__| ▝▒▒▒▒▒●__| ▝▒▒▒▒▒▒_●| ▝▒▒▒▒▒▒__|
tortoise
  z       |     !    |          |          |          |          |       z  |
▟▓▓▙      |▟▓▓▙o     | ▟▓▓▙o    |  ▟▓▓▙o   |   ▟▓▓▙o  |     ▟▓▓▙o|     ▟▓▓▙ |
╹  ╹      |╹  ╹      | ╱  ╲     |  ╹  ╹    |   ╱  ╲   |     ╹  ╹ |     ╹  ╹ |
teabag
┄┄┄┄▓┄┄┄┄┄|┄┄┄╮ ╭┄┄┄┄|┄┄┄╮~╭┄┄┄┄|┄┄┄╮ ╭~┄┄┄|┄┄~╮ ╭┄┄┄┄|┄┄┄╮~╭┄┄┄┄|┄┄┄╮ ╭┄┄┄┄|
 ▐     ▌╮ | ▐  ▓  ▌╮ | ▐  ┊  ▌╮ | ▐  ┊  ▌╮ | ▐░░┊░░▌╮ | ▐▒▒┊▒▒▌╮ | ▐▓▓▓▓▓▌╮ |
  ▀▄▄▄▀╯  |  ▀▄▄▄▀╯  |  ▀▄▓▄▀╯  |  ▀░▓░▀╯  |  ▀▒▓▒▀╯  |  ▀▓▓▓▀╯  |  ▀▓▓▓▀╯  |
candle
    ╷     |    ▲     |    ^     |          |          |          |          |          |
    █     |    █     |    ▆     |    ▲     |    ^     |    ▲     |          |          |
  ╰▄█▄╯───|  ╰▄█▄╯───|  ╰▄█▄╯───|  ╰▄█▄╯───|  ╰▄▆▄╯───|  ╰▄▄▄╯───|  ╰▄▲▄╯**─|  ╰...╯...|
egg
━█ ▄██▄   |━━█▄██▄   |━━█▄█▞▄   | ▄█▘  ▝█▄ | ▄█▘  ▝█▄ |
   ▀██▀   |   ▀██▀   |   ▀▚█▀   | ▀▙ @  ▟▀ |   ▄@@▄   |
━╲_______╱|━╲_______╱|━╲_______╱|━╲_______╱|━╲▀▀▀▀▀▀▀╱|
