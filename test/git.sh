#!/bin/sh
# Normalizes what git format-patch writes, and checks what git am makes of the result.
set -eu

command -v git > /dev/null || { echo "git isn't installed" > "$SKIP_FILE"; exit 0; }
export GIT_CONFIG_GLOBAL=/dev/null GIT_CONFIG_NOSYSTEM=1
export GIT_AUTHOR_NAME=Ann GIT_AUTHOR_EMAIL=ann@example.org
export GIT_COMMITTER_NAME=Ann GIT_COMMITTER_EMAIL=ann@example.org

# Makes the branch $1, whose trailers use the keys $2 and $3.
make_series() {
  git checkout -q -b "$1" base
  printf 'acked: in a file\n\nFrom here on\n' > file
  git add file
  git commit -q -m 'Add a file' -m 'acked: early' -m "$2: René
  and friends
$3: Bob"
  echo more >> file
  git commit -q -a -m 'Add more' -m 'Some prose
acked: not a trailer'
  echo other >> file
  git commit -q -a -m 'Add a line for Dee' --author 'Dee <dee@example.org>'
  echo last >> file
  git commit -q -a -m 'Add the last line' -m "$3: Cy"
}

printf 'signed off by = Signed-off-by\nacked = Acked-by\nfrom = Taken-from\n' > aliases
git init -q repo
cd repo
git commit -q --allow-empty -m Base
git tag base
make_series expected Signed-off-by Acked-by
make_series sent 'Signed Off By' ACKED

for style in --no-attach --attach --inline '--attach --no-stat' '--inline --no-stat'; do
  git format-patch --stdout --from $style base..sent > ../mailbox
  "$PROGRAM" --in-place ../aliases ../mailbox 2> ../summary
  grep -qx '4 messages, 2 changed' ../summary
  git checkout -q --detach base
  git am -q ../mailbox
  [ "$(git log --format='%T %an %B' HEAD)" = "$(git log --format='%T %an %B' expected)" ]
done

# A reply to the cover letter reaches each patch that ends with trailers, in each style.
for style in --no-attach --attach --inline '--attach --no-stat' '--inline --no-stat'; do
  git format-patch --stdout --from --thread --cover-letter $style base..sent > ../mailbox
  cover_letter=$(sed -n 's/^Message-I[dD]: //p' ../mailbox | head -n 1)
  printf 'From - \nFrom: jo@example.org\nSubject: Re: all\nIn-Reply-To: %s\n\n%s\n' \
    "$cover_letter" 'acked: Jö <jo@example.org>' >> ../mailbox
  "$PROGRAM" --gather --in-place ../aliases ../mailbox 2> ../summary
  git checkout -q --detach base
  git am -q --empty=drop ../mailbox
  [ "$(git log --format='%T %an %B' HEAD | grep -vx 'Acked-by: Jö <jo@example.org>')" \
    = "$(git log --format='%T %an %B' expected)" ]
  [ "$(git log --format='%s %(trailers:key=Acked-by,separator=%x20)' | grep Jö)" \
    = "Add the last line Acked-by: Cy Acked-by: Jö <jo@example.org>
Add a file Acked-by: Bob Acked-by: Jö <jo@example.org>" ]
done

# A Change-Id is dropped in each style, whether it's below other trailers, below prose or all alone.
make_gerrit_series() {
  git checkout -q -b "$1" base
  for message in "Why.\n\nAcked-by: Bob\n$2" "Why.\n\n$2" "$2"; do
    echo more >> file
    git add file
    printf "Add more\n\n$message" | git commit -q -F - --author "$3"
  done
}

for author in 'Ann <ann@example.org>' 'Dee <dee@example.org>'; do
  make_gerrit_series "clean-${author%% *}" '' "$author"
  make_gerrit_series "gerrit-${author%% *}" 'Change-Id: I1\n and more\n' "$author"
  for style in --no-attach --no-stat --attach --inline '--attach --no-stat'; do
    git format-patch --stdout --from $style "base..gerrit-${author%% *}" > ../mailbox
    "$PROGRAM" --drop Change-Id --in-place ../aliases ../mailbox 2> ../summary
    grep -qx '3 messages, 3 changed' ../summary
    git checkout -q --detach base
    git am -q ../mailbox
    [ "$(git log --format='%T %an %B' HEAD)" \
      = "$(git log --format='%T %an %B' "clean-${author%% *}")" ]
  done
done
