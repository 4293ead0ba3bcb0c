import ./list_helpers { Mark, NearList, Sample, is_plain_list }

fn agrees_wherever_cut(file: [u8]) {
  for cut in 0..=file.size {
    expect Reading.nothing.after(file[..cut]).after(file[cut..]).is_list() == is_plain_list(file)
  }
}

test "a file reads as a list if the plain version says so, wherever it's cut" (near: NearList) {
  agrees_wherever_cut(near.bytes())
}

test "each small change to a list is judged as the plain version judges it" {
  for sample in Sample.all {
    for at in 0..=sample.text.size {
      for removed in 0..=2 {
        agrees_wherever_cut(NearList { sample, at, removed, added: [] }.bytes())
        for first in Mark.all {
          agrees_wherever_cut(NearList { sample, at, removed, added: [first] }.bytes())
          for second in Mark.all {
            agrees_wherever_cut(NearList { sample, at, removed, added: [first, second] }.bytes())
          }
        }
      }
    }
  }
}

fn is_list(file: Str) -> Bool { Reading.nothing.after(file).is_list() }

expect is_list(each("", "0\n", "a:b.txt:0: [old]\n", "7:7: ] [ ] [\n", "::1:2: []\n"))

expect not is_list(
  each("\n", "7", "7\n7\n", "7\na:0: []\n", "a:0: []\n7\n", "a:0: []", "a:0: []\n\n")
)

expect not is_list(
  each(":0: []\n", "a:: []\n", "a:0:[]\n", "a:0: ][\n", "[a]:0: \n", "a:0: [\n]\n")
)
