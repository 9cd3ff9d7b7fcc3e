<?xml version="1.0" encoding="utf-8"?>
<feed xmlns="http://www.w3.org/2005/Atom">
<id>urn:lastupdated:5ac3c6c81c9ba414</id>
<title>Passages that changed</title>
<author><name>lastupdated</name></author>
<updated>2027-01-03T02:00:00.000Z</updated>
<entry>
  <id>urn:lastupdated:7827ccbf5df4c38a</id>
  <title>Flu</title>
  <link href="https://health.example/flu.html"/>
  <updated>2027-01-03T02:00:00.000Z</updated>
  <content type="xhtml"><div xmlns="http://www.w3.org/1999/xhtml">
    <p>Was: Related: <del>Coughs</del></p><p>Now: Related: <ins>Colds</ins></p>
  </div></content>
</entry>
<entry>
  <id>urn:lastupdated:3ea2ee2983f4df3a</id>
  <title>Flu</title>
  <link href="https://health.example/flu.html"/>
  <updated>2027-01-02T02:00:00.000Z</updated>
  <content type="xhtml"><div xmlns="http://www.w3.org/1999/xhtml">
    <p>Was: Related: <del>Chills</del></p><p>Now: Related: <ins>Coughs</ins></p>
  </div></content>
</entry>
</feed>
