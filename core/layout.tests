expect "{HoleError.unknown_hole("a")}" == `there is no hole named "a"`
expect "{HoleError.already_filled("a")}" == `the hole "a" is already filled`
expect "{HoleError.duplicate_name("a")}" == `two holes are named "a"`
