# Releases and runs a program that makes every call. The arguments say what kind of program it is.
set -eu

must= import= type= work=
for kind in "$@"; do
  case $kind in
    numbers) stream=7 ;;
    records)
      type='data Connection { host: Text, port: u16 }'
      stream='Connection { host: "example.org", port: 443 }' ;;
    other_work) import='import ./other_work { do_other_work }' work='do_other_work()' ;;
    no_panics) must='must not panic' ;;
    *) echo "there's no kind of program called $kind"; exit 1 ;;
  esac
done

exec sh test/helpers/release.sh <<PROGRAM
$must

import ./every_call { make_every_call }
$import

$type

fn main() {
  make_every_call($stream)
  $work
}
PROGRAM
