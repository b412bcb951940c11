// What the command does with --guarded and --innocent.
import server/scenarios { run_command }
import /src/main { full_site, guarded_site, output_for, stopped_by, too_long, with_files }

const small_table = "l I 1 |\nO 0\nm rn\nd cl\na \u{430}\n- U+2013\n"

test "a name that holds a guarded one is refused, and holds nothing itself" with scenarios {
  with_files(small_table, guarded: "admin\n", () => {
    lines = output_for("site_admin\nsite_admin\nadmire", guarded_site)
    expect lines.filter(line => not line.contains("free:")) == [
      "1: refused site_admin",
      "  at 6 to 10, reads as the guarded name admin",
      "2: refused site_admin",
      "  at 6 to 10, reads as the guarded name admin",
      "3: accepted admire",
    ]
  })
}

test "a guarded name is printed in normal form C, with its flaws by code" with scenarios {
  with_files(small_table, guarded: "Zoe\u{308} B\u{1b}\r\n", () => {
    expect output_for("xZoëB", guarded_site)[1]
      == "  at 2 to 5, reads as the guarded name Zoë<U+0020>B<U+001B>"
  })
}

test "a request that's too long isn't searched" with scenarios {
  with_files(small_table, guarded: "admin\n", () => {
    expect output_for("admin".repeat(13), guarded_site)
      == ["1: refused", too_long, "  free: user user2 user3"]
  })
}

test "a guarded name with nothing to guard stops the run before any verdict" with scenarios {
  with_files(small_table, guarded: "admin\n\n_-_\n", () => {
    expect run_command(guarded_site, input: "anna\n") == stopped_by(
      "guarded: line 3: a guarded name needs something visible besides separators and marks"
    )
  })
}

test "so does one that's only a free-standing accent" with scenarios {
  with_files("m rn\n", guarded: "admin\n´\n", () => {
    expect run_command(guarded_site, input: "anna\n") == stopped_by(
      "guarded: line 2: a guarded name needs something visible besides separators and marks"
    )
  })
}

test "there are no alternatives if they'd have to be built on a guarded name" with scenarios {
  with_files("m rn\n", guarded: "user\n", () => {
    expect output_for("user_1\nuser_jo\n", guarded_site) == [
      "1: refused user_1",
      "  at 1 to 4, reads as the guarded name user",
      "2: refused user_jo",
      "  at 1 to 4, reads as the guarded name user",
      "  free: jo jo2 jo3",
    ]
  })
}

test "guarded names are found inside longer ones" with scenarios {
  with_files(small_table, guarded: "admin\nsupport\nlead\n", () => {
    queue = "site_adrnin\nsupp0rt_24\n[\u{430}dmin]anna\nanna\nadmire\ndeadline\nteam1ead\n"
    expect output_for(queue, guarded_site) == [
      "1: refused site_adrnin",
      "  at 6 to 11, reads as the guarded name admin",
      "  at 8, passes for m: U+0072 LATIN SMALL LETTER R, U+006E LATIN SMALL LETTER N",
      "  free: site site2 site3",
      "2: refused supp0rt_24",
      "  at 1 to 7, reads as the guarded name support",
      "  at 5, passes for o: U+0030 DIGIT ZERO",
      "  free: user user2 user3",
      "3: refused [\u{430}dmin]anna",
      "  at 2 to 6, reads as the guarded name admin",
      "  at 2, passes for a: U+0430 CYRILLIC SMALL LETTER A",
      "  free: anna2 anna3 anna4",
      "4: accepted anna",
      "5: accepted admire",
      "6: accepted deadline",
      "7: refused team1ead",
      "  at 5 to 8, reads as the guarded name lead",
      "  at 5, passes for l: U+0031 DIGIT ONE",
      "  free: team team2 team3",
    ]
  })
}

test "separators and marks don't hide a guarded name" with scenarios {
  with_files(small_table, guarded: "admin\nhelp-desk\nZoe\u{308}\n", () => {
    queue = "a.d.m.i.n\nthe_ádmin\nad\u{2013}m|n\nmyhelpdesk\nreal_Zoe\nad|min\n"
    expect output_for(queue, guarded_site) == [
      "1: refused a.d.m.i.n",
      "  at 1 to 9, reads as the guarded name admin",
      "  free: user user2 user3",
      "2: refused the_ádmin",
      "  at 5 to 9, reads as the guarded name admin",
      "  at 5, passes for a: U+00E1 LATIN SMALL LETTER A WITH ACUTE",
      "  free: the the2 the3",
      "3: refused ad\u{2013}m|n",
      "  at 1 to 6, reads as the guarded name admin",
      "  at 5, passes for i: U+007C VERTICAL LINE",
      "  free: user user2 user3",
      "4: refused myhelpdesk",
      "  at 3 to 10, reads as the guarded name help-desk",
      "  free: my my2 my3",
      "5: refused real_Zoe",
      "  at 6 to 8, reads as the guarded name Zoë",
      "  at 8, passes for ë: U+0065 LATIN SMALL LETTER E",
      "  free: real real2 real3",
      "6: accepted ad|min",
    ]
  })
}

test "separators that pass for a letter make a match, and aren't pointed out" with scenarios {
  with_files("o ()\n", guarded: "mod\n", () => {
    expect output_for("jo_m()d\n", guarded_site)
      == ["1: refused jo_m()d", "  at 4 to 7, reads as the guarded name mod", "  free: jo jo2 jo3"]
  })
}

test "a half-width voicing mark doesn't hide a guarded name" with scenarios {
  with_files(small_table, guarded: "アドミン\nサポート\n", () => {
    expect output_for("ｱ_ﾄﾞﾐﾝ\njo_ｻ_ﾎﾟｰﾄ\nﾄﾞﾗｺﾞﾝ\nﾄﾗｺﾝ\n", guarded_site) == [
      "1: refused ｱ_ﾄﾞﾐﾝ",
      "  at 1 to 6, reads as the guarded name アドミン",
      "  at 1, passes for ア: U+FF71 HALFWIDTH KATAKANA LETTER A",
      "  at 3, passes for ド: U+FF84 HALFWIDTH KATAKANA LETTER TO, "
        + "U+FF9E HALFWIDTH KATAKANA VOICED SOUND MARK",
      "  at 5, passes for ミ: U+FF90 HALFWIDTH KATAKANA LETTER MI",
      "  at 6, passes for ン: U+FF9D HALFWIDTH KATAKANA LETTER N",
      "  free: user user2 user3",
      "2: refused jo_ｻ_ﾎﾟｰﾄ",
      "  at 4 to 9, reads as the guarded name サポート",
      "  at 4, passes for サ: U+FF7B HALFWIDTH KATAKANA LETTER SA",
      "  at 6, passes for ポ: U+FF8E HALFWIDTH KATAKANA LETTER HO, "
        + "U+FF9F HALFWIDTH KATAKANA SEMI-VOICED SOUND MARK",
      "  at 8, passes for ー: U+FF70 HALFWIDTH KATAKANA-HIRAGANA PROLONGED SOUND MARK",
      "  at 9, passes for ト: U+FF84 HALFWIDTH KATAKANA LETTER TO",
      "  free: jo jo2 jo3",
      "3: accepted ﾄﾞﾗｺﾞﾝ",
      "4: accepted ﾄﾗｺﾝ",
    ]
  })
}

test "a free-standing accent doesn't hide a guarded name" with scenarios {
  with_files("i U+02DB\n", guarded: "Renée\nadmin\n", () => {
    expect output_for("R.ene´e\njo_a´dmin\na.dm˛n\nO´Neil\n", guarded_site) == [
      "1: refused R.ene´e",
      "  at 1 to 7, reads as the guarded name Renée",
      "  at 5, passes for é: U+0065 LATIN SMALL LETTER E, U+00B4 ACUTE ACCENT",
      "  free: user user2 user3",
      "2: refused jo_a´dmin",
      "  at 4 to 9, reads as the guarded name admin",
      "  at 4, passes for a: U+0061 LATIN SMALL LETTER A, U+00B4 ACUTE ACCENT",
      "  free: jo jo2 jo3",
      "3: refused a.dm˛n",
      "  at 1 to 6, reads as the guarded name admin",
      "  at 5, passes for i: U+02DB OGONEK",
      "  free: user user2 user3",
      "4: accepted O´Neil",
    ]
  })
}

test "a match ends before a final mark in another style, which is left over" with scenarios {
  with_files(guarded: "ガード\nadmin\n", innocent: "ガード\n", () => {
    lines = output_for("ﾀﾛｳｶﾞｰﾄﾞ\nadmin´\n", guarded_site)
    expect lines.filter(line => not line.contains("passes for")) == [
      "1: refused ﾀﾛｳｶﾞｰﾄﾞ",
      "  at 4 to 7, reads as the guarded name ガード",
      "  free: ﾀﾛｳﾞ ﾀﾛｳﾞ2 ﾀﾛｳﾞ3",
      "2: refused admin´",
      "  at 1 to 5, reads as the guarded name admin",
      "  free: user user2 user3",
    ]

    expect output_for("ｶﾞｰﾄﾞ\n", full_site) == ["1: accepted ｶﾞｰﾄﾞ"]
  })
}

test "innocent words excuse only what's inside them" with scenarios {
  innocent = "badminton\nadmin\n"
  with_files(small_table, existing: "badminton\n", guarded: "admin\n", innocent: innocent, () => {
    queue = "badrninton\nBadminton_fan\nbadminton_admin\nbadminton\nbad_minton7\nadmin\n"
    expect output_for(queue, full_site) == [
      "1: refused badrninton",
      "  looks like the existing name badminton",
      "  at 4, passes for m: U+0072 LATIN SMALL LETTER R, U+006E LATIN SMALL LETTER N",
      "  at 2 to 7, reads as the guarded name admin",
      "  at 4, passes for m: U+0072 LATIN SMALL LETTER R, U+006E LATIN SMALL LETTER N",
      "  free: bton bton2 bton3",
      "2: accepted Badminton_fan",
      "3: refused badminton_admin",
      "  at 11 to 15, reads as the guarded name admin",
      "  free: badminton2 badminton3 badminton4",
      "4: refused badminton",
      "  looks like the existing name badminton",
      "  free: badminton2 badminton3 badminton4",
      "5: refused bad_minton7",
      "  at 2 to 7, reads as the guarded name admin",
      "  free: bton7 bton72 bton73",
      "6: refused admin",
      "  at 1 to 5, reads as the guarded name admin",
      "  free: user user2 user3",
    ]
  })
}

test "overlapping matches are listed in order" with scenarios {
  with_files(small_table, guarded: "team\nroot_team\nroot\nr00t\n", () => {
    queue = "rootteam_jo\nrooteam\nteteamam\nr00t_jo\n"
    expect output_for(queue, guarded_site) == [
      "1: refused rootteam_jo",
      "  at 1 to 4, reads as the guarded name root",
      "  at 1 to 8, reads as the guarded name root_team",
      "  at 5 to 8, reads as the guarded name team",
      "  free: jo jo2 jo3",
      "2: refused rooteam",
      "  at 1 to 4, reads as the guarded name root",
      "  at 4 to 7, reads as the guarded name team",
      "  free: user user2 user3",
      "3: refused teteamam",
      "  at 3 to 6, reads as the guarded name team",
      "  free: user user2 user3",
      "4: refused r00t_jo",
      "  at 1 to 4, reads as the guarded name root",
      "  at 2, passes for o: U+0030 DIGIT ZERO",
      "  at 3, passes for o: U+0030 DIGIT ZERO",
      "  free: jo jo2 jo3",
    ]
  })
}

test "matches come after a clash and before the flaws" with scenarios {
  with_files(small_table, existing: "admin_bob\n", reserved: "help\n", guarded: "admin\n", () => {
    queue = "admin_b0b\u{200b}\nx_ad\u{200b}min\nad\u{5d3}min\nhelp2\n"
    expect output_for(queue, guarded_site) == [
      "1: refused admin_b0b<U+200B>",
      "  looks like the existing name admin_bob",
      "  at 8, passes for o: U+0030 DIGIT ZERO",
      "  at 1 to 5, reads as the guarded name admin",
      "  at 10, invisible character: U+200B ZERO WIDTH SPACE",
      "  free: b0b b0b2 b0b3",
      "2: refused x_ad<U+200B>min",
      "  at 3 to 8, reads as the guarded name admin",
      "  at 5, invisible character: U+200B ZERO WIDTH SPACE",
      "  free: x x2 x3",
      "3: refused ad<U+05D3>min",
      "  at 3, may be drawn out of order: U+05D3 HEBREW LETTER DALET",
      "  free: user user2 user3",
      "4: accepted help2",
    ]
  })
}

test "a split letter only counts inside the run" with scenarios {
  with_files("N \u{39d}\nv \u{3bd}\n", guarded: "admin\nадмин\n", () => {
    queue = "admi\u{3bd}_jo\nadmiv_jo\nadmiv_\u{3bd}\nглавный_админ\n"
    expect output_for(queue, guarded_site) == [
      "1: refused admi\u{3bd}_jo",
      "  at 1 to 5, reads as the guarded name admin",
      "  at 5, passes for n: U+03BD GREEK SMALL LETTER NU",
      "  free: jo jo2 jo3",
      "2: accepted admiv_jo",
      "3: accepted admiv_\u{3bd}",
      "4: refused главный_админ",
      "  at 9 to 13, reads as the guarded name админ",
      "  free: главный главный2 главный3",
    ]
  })
}
