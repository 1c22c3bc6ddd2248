#!/bin/sh
# Releases each program in slow/cases/ as a project of its own that imports the package, and checks
# what it prints. Give it names to try only those. Run this from the project's top.
set -eu
. slow/project.sh

wanted=$*

# Takes a program's name and its arguments, and reads what it should print.
check() {
  name=$1
  shift
  case " ${wanted:-$name} " in *" $name "*) ;; *) return 0 ;; esac
  cat > "$projects/$name.expected"
  enter_project "$name" "slow/cases/$name.stet"
  stet prove
  stet release
  out/main "$@" > "$projects/$name.printed"
  diff "$projects/$name.expected" "$projects/$name.printed"
}

check hook <<'END'
42
END

check functions <<'END'
2
65536 42
66048 22
42
1
END

check neighbor <<'END'
250
END

check walks <<'END'
10
1025
1030
1030
1025
10
65536 main
67840 render
67840 render
65536 main
END

check symbols <<'END'
parse_line+52
4608 parse_line
6400 render
END

check distances 4660 4100 4608 4096 <<'END'
52
508
512
512
52
508
512
512
END
