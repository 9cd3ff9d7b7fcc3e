#!/bin/sh
# Runs the built watcher, $PROGRAM, against the real kernel: inotify, links, renames, open files and
# signals. It starts in an empty folder.
set -eu

# build FOLDER DOSE writes a site whose banner and stamps are new each time.
builds=0
build() {
  builds=$((builds + 1))
  mkdir -p "$1/advice"
  for name in flu ticks burns; do
    dose=5
    if [ $name = flu ]; then dose=$2; fi
    echo "<html><div>Alert $builds</div><h1>$name</h1><p>For $name, take $dose mg.</p>
      <p>Generated $(date -u +%FT%T.%NZ)</p></html>" > "$1/advice/$name.html"
  done
}

# Waits until the feed shows this dose, and checks that no other page has changed.
expect_dose() {
  tries=0
  until grep -qF "<ins>$1</ins>" state/feed.atom; do
    tries=$((tries + 1))
    if [ $tries -gt 300 ]; then echo "dose $1 was never seen"; cat out err; exit 1; fi
    sleep 0.1
  done
  [ "$(grep -c '"basis":"first_seen"' state/dates.json)" = 2 ]
  sleep 0.5  # The watcher goes back to sleep, so the next change has to wake it.
}

mkdir www
timeout 120 "$PROGRAM" watch www/site state --settle 200ms > out 2> err &
watcher=$!
trap 'kill $watcher 2> /dev/null || true' EXIT

echo "the site appears after the watcher has started"
sleep 0.5
build first 10
mv first www/site
tries=0
until grep -qs ticks state/dates.json; do
  tries=$((tries + 1))
  [ $tries -lt 300 ]
  sleep 0.1
done

echo "it's rewritten in place"
build www/site 11
expect_dose 11

echo "it's wiped and rebuilt"
rm -r www/site
sleep 0.5
build www/site 12
expect_dose 12

echo "a folder is renamed into its place"
build next 13
mv www/site old
mv next www/site
expect_dose 13

echo "it becomes a link, which is then repointed"
build www/r1 14
rm -r www/site
ln -s r1 www/site
expect_dose 14
build www/r2 15
ln -s r2 www/link
mv -T www/link www/site
expect_dose 15

echo "the folder above it is swapped"
build www2/site 16
mv www www1
mv www2 www
expect_dose 16

echo "a page is left half written for a while"
build next 17
exec 3> next/advice/ticks.html
echo "<html><h1>ticks</h1></html>" >&3
rm -r www/site
mv next www/site
sleep 1
if grep -qF "<ins>17</ins>" state/feed.atom; then echo "an unfinished build was taken in"; exit 1; fi
echo "<div>Alert $builds</div><p>For ticks, take 5 mg.</p><p>Generated $(date -u +%FT%TZ)</p>" >&3
exec 3>&-
expect_dose 17

echo "a page is rewritten with its size and time as they were"
cp -a www/site next
sed -i 's/take 17 mg/take 18 mg/' next/advice/flu.html
for page in next/advice/*; do
  target=www/site/advice/${page##*/}
  touch -r "$target" "$page"
  cp -p "$page" "$target"
done
expect_dose 18

echo "an editor dismisses those changes, and the next build leaves them so"
[ "$("$PROGRAM" dismiss state "For flu" --numbers)" = "dismissed advice/flu.html" ]
[ "$(grep -c '"basis":"first_seen"' state/dates.json)" = 3 ]
build www/site 19
expect_dose 19
[ "$(grep -c '<entry>' state/feed.atom)" = 1 ]
[ "$("$PROGRAM" history state advice/flu.html | grep -c '  dismissed$')" = 8 ]

echo "an earlier release, which locks the whole folder, is kept out"
if flock -n state true; then exit 1; fi

kill $watcher
wait $watcher
[ "$(grep -c '^changed advice/flu.html$' out)" = 9 ]
[ "$(grep -vc -e '^changed advice/flu.html$' -e '^added ' out)" = 0 ]
