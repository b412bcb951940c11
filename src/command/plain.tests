// What the command does with --plain.
import server/scenarios
import /src/main { as_file, guarded_site, output_for, too_long, with_files }

const plain_site = "{guarded_site} --plain"
const long_s_table = "m rn\nf ſ\n"
const admin_and_staff = "admin\nstaff\n"

test "with --plain, a newcomer gets the plain spelling" with scenarios {
  with_files(long_s_table, guarded: admin_and_staff, () => {
    expect output_for("ｔａｒｏ\n𝓛𝓾𝓷𝓪\nﬁona_x²\nanna\n", plain_site) == [
      "1: accepted taro",
      "  typed as ｔａｒｏ",
      "2: accepted Luna",
      "  typed as 𝓛𝓾𝓷𝓪",
      "3: accepted fiona_x2",
      "  typed as ﬁona_x²",
      "4: accepted anna",
    ]

    expect output_for("Дмитрий\nน้ำ\nﾀﾛｳ１\nＪｏｓｅ\u{301}\nZoe\u{308}\n", plain_site) == [
      "1: accepted Дмитрий",
      "2: accepted น้ำ",
      "3: accepted ﾀﾛｳ1",
      "  typed as ﾀﾛｳ１",
      "4: accepted José",
      "  typed as Ｊｏｓｅ\u{301}",
      "5: accepted Zoë",
    ]
  })
}

test "without --plain, nothing is respelled" with scenarios {
  with_files(long_s_table, guarded: admin_and_staff, () => {
    expect output_for("ｔａｒｏ\nｔａｒｏ\n") == [
      "1: accepted ｔａｒｏ",
      "2: refused ｔａｒｏ",
      "  looks like the newly accepted name ｔａｒｏ",
      "  free: ｔａｒｏ2 ｔａｒｏ3 ｔａｒｏ4",
    ]
  })
}

test "a refusal calls a newcomer by the plain spelling, and a member as listed" with scenarios {
  with_files(long_s_table, existing: "ｂo\n", guarded: admin_and_staff, () => {
    expect output_for("ｔｏｍ\ntorn\ntom\nbo\n", plain_site) == [
      "1: accepted tom",
      "  typed as ｔｏｍ",
      "2: refused torn",
      "  looks like the newly accepted name tom",
      "  at 3, passes for m: U+0072 LATIN SMALL LETTER R, U+006E LATIN SMALL LETTER N",
      "  free: torn2 torn3 torn4",
      "3: refused tom",
      "  looks like the newly accepted name tom",
      "  free: tom2 tom3 tom4",
      "4: refused bo",
      "  looks like the existing name ｂo",
      "  at 1, passes for ｂ: U+0062 LATIN SMALL LETTER B",
      "  free: bo2 bo3 bo4",
    ]
  })
}

test "a request is refused if either of its spellings would be" with scenarios {
  with_files(long_s_table, existing: "sarn\nfred\n", guarded: admin_and_staff, () => {
    only_plain: List<Text> = ["ſam", "staﬃ", "דן™", "ﬁ".repeat(33)]
    only_typed: List<Text> = ["ſred", "staſſ", "ｅ\u{301}".repeat(33)]
    lines = output_for(as_file(only_plain + only_typed), plain_site)
    expect lines.count(line => line.contains(": refused")) == 7
  })
}

test "only the plain spelling is held" with scenarios {
  with_files(long_s_table, guarded: admin_and_staff, () => {
    expect output_for("ſam\nfam", plain_site)
      == ["1: accepted sam", "  typed as ſam", "2: accepted fam"]
  })
}

test "canonically equivalent requests have one plain spelling" with scenarios {
  request = each("\u{1e9b}", "ſ\u{307}")
  with_files(long_s_table, guarded: admin_and_staff, () => {
    expect output_for(request, plain_site) == ["1: accepted \u{1e9b}"]
  })
}

test "a refusal shows the request as typed, and offers plain spellings" with scenarios {
  with_files(long_s_table, existing: "bo\n", guarded: admin_and_staff, () => {
    expect output_for("𝐛𝐨\nａｌ\u{200b}\nｊｏ_admin\n", plain_site) == [
      "1: refused 𝐛𝐨",
      "  looks like the existing name bo",
      "  at 1, passes for b: U+1D41B MATHEMATICAL BOLD SMALL B",
      "  at 2, passes for o: U+1D428 MATHEMATICAL BOLD SMALL O",
      "  free: bo2 bo3 bo4",
      "2: refused ａｌ<U+200B>",
      "  at 3, invisible character: U+200B ZERO WIDTH SPACE",
      "  free: al al2 al3",
      "3: refused ｊｏ_admin",
      "  at 4 to 8, reads as the guarded name admin",
      "  free: jo jo2 jo3",
    ]
  })
}

test "a fault of the plain spelling is placed in the request" with scenarios {
  with_files(long_s_table, existing: "sarn\n", guarded: admin_and_staff, () => {
    expect output_for("ſam\nﬁ_staﬃ\nＺｏｅ\u{308}_staﬃ\nדן™ד™", plain_site) == [
      "1: refused ſam",
      "  looks like the existing name sarn",
      "  at 1, passes for s: U+017F LATIN SMALL LETTER LONG S",
      "  at 3, passes for rn: U+006D LATIN SMALL LETTER M",
      "  free: sarn2 sarn3 sarn4",
      "2: refused ﬁ_staﬃ",
      "  at 3 to 6, reads as the guarded name staff",
      "  at 6, passes for ff: U+FB03 LATIN SMALL LIGATURE FFI",
      "  free: fi fi2 fi3",
      "3: refused Ｚｏｅ\u{308}_staﬃ",
      "  at 6 to 9, reads as the guarded name staff",
      "  at 9, passes for ff: U+FB03 LATIN SMALL LIGATURE FFI",
      "  free: Zoë Zoë2 Zoë3",
      "4: refused דן<U+2122>ד<U+2122>",
      "  at 3, may be drawn out of order: U+2122 TRADE MARK SIGN",
      "  at 5, may be drawn out of order: U+2122 TRADE MARK SIGN",
      "  free: דןד דןד2 דןד3",
    ]
  })
}

test "a plain spelling may have a match, be too long or run both ways" with scenarios {
  with_files("m rn\n", guarded: "staff\n", () => {
    expect output_for(as_file(["staﬃ", "ﬁ".repeat(33), "דן™"]), plain_site) == [
      "1: refused staﬃ",
      "  at 1 to 4, reads as the guarded name staff",
      "  at 4, passes for ff: U+FB03 LATIN SMALL LIGATURE FFI",
      "  free: user user2 user3",
      "2: refused",
      too_long,
      "  free: user user2 user3",
      "3: refused דן<U+2122>",
      "  at 3, may be drawn out of order: U+2122 TRADE MARK SIGN",
      "  free: דן דן2 דן3",
    ]
  })
}

test "a plain spelling's clash is named even if the request has a flaw" with scenarios {
  with_files(long_s_table, existing: "sarn\n", guarded: admin_and_staff, () => {
    expect output_for("ſam\u{200b}", plain_site)[1] == "  looks like the existing name sarn"
  })
}

test "a plain spelling may have 64 characters" with scenarios {
  (typed, longest) = ("ﬁ".repeat(32), "fi".repeat(32))
  with_files(long_s_table, existing: each("", "\u{ad}\n"), guarded: admin_and_staff, () => {
    expect output_for("{typed}\n{typed}x", plain_site) == [
      "1: accepted {longest}",
      "  typed as {typed}",
      "2: refused",
      too_long,
      "  free: user user2 user3",
    ]
  })
}

test "a request's clash is named even if its plain spelling is too long" with scenarios {
  (typed, member) = ("ﬁ".repeat(33), "fi".repeat(33))
  with_files(long_s_table, existing: member, guarded: admin_and_staff, () => {
    expect output_for(typed, plain_site)[..2]
      == ["1: refused {typed}", "  looks like the existing name {member}"]
  })
}

test "a plain spelling that's too long isn't compared with any name" with scenarios {
  typed = "ﬁ".repeat(33)
  member = each("\u{ad}", "fi".repeat(33) + "sarn")
  with_files(long_s_table, existing: member, guarded: admin_and_staff, () => {
    lines = output_for("{typed}ſam\u{200b}", plain_site)
    expect lines[..lines.size - 1]
      == ["1: refused {typed}ſam<U+200B>", "  at 37, invisible character: U+200B ZERO WIDTH SPACE"]
  })
}
