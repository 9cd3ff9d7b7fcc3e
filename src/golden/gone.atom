<?xml version="1.0" encoding="utf-8"?>
<feed xmlns="http://www.w3.org/2005/Atom">
<id>urn:lastupdated:efd5be5e146326d6</id>
<title>Passages that changed</title>
<author><name>lastupdated</name></author>
<updated>2027-01-05T02:00:00.000Z</updated>
<entry>
  <id>urn:lastupdated:f3f189745a206411</id>
  <title>zika</title>
  <link href="https://health.example/q&amp;a/gout.html"/>
  <updated>2027-01-05T02:00:00.000Z</updated>
  <content type="xhtml"><div xmlns="http://www.w3.org/1999/xhtml">
    <p>Was: For zika, take <del>1</del> mg.</p><p>Now: For zika, take <ins>2</ins> mg.</p>
  </div></content>
</entry>
<entry>
  <id>urn:lastupdated:86e603661c4946b0</id>
  <title>ticks</title>
  <link href="https://health.example/q&amp;a/bites.html"/>
  <updated>2027-01-03T02:00:00.000Z</updated>
  <content type="xhtml"><div xmlns="http://www.w3.org/1999/xhtml">
    <p>Was: For ticks, take <del>2</del> mg.</p><p>Now: For ticks, take <ins>3</ins> mg.</p>
  </div></content>
</entry>
<entry>
  <id>urn:lastupdated:bfb00b6d7c5e6c74</id>
  <title>flu</title>
  <link href="https://health.example/q&amp;a/flu.html"/>
  <updated>2027-01-03T02:00:00.000Z</updated>
  <content type="xhtml"><div xmlns="http://www.w3.org/1999/xhtml">
    <p>Was: For flu, take <del>2</del> mg.</p><p>Now: For flu, take <ins>3</ins> mg.</p>
  </div></content>
</entry>
<entry>
  <id>urn:lastupdated:31dbf08d2e316c50</id>
  <title>flu</title>
  <link href="https://health.example/q&amp;a/flu.html"/>
  <updated>2027-01-02T02:00:00.000Z</updated>
  <content type="xhtml"><div xmlns="http://www.w3.org/1999/xhtml">
    <p>Was: For flu, take <del>1</del> mg.</p><p>Now: For flu, take <ins>2</ins> mg.</p>
  </div></content>
</entry>
<entry>
  <id>urn:lastupdated:d80238da6461c17b</id>
  <title>gout</title>
  <link href="https://health.example/q&amp;a/gout.html"/>
  <updated>2027-01-02T02:00:00.000Z</updated>
  <content type="xhtml"><div xmlns="http://www.w3.org/1999/xhtml">
    <p>Was: For gout, take <del>1</del> mg.</p><p>Now: For gout, take <ins>2</ins> mg.</p>
  </div></content>
</entry>
<entry>
  <id>urn:lastupdated:6e662b8f0f8f84ed</id>
  <title>lice</title>
  <link href="https://health.example/q&amp;a/lice.html"/>
  <updated>2027-01-02T02:00:00.000Z</updated>
  <content type="xhtml"><div xmlns="http://www.w3.org/1999/xhtml">
    <p>Was: For lice, take <del>1</del> mg.</p><p>Now: For lice, take <ins>2</ins> mg.</p>
  </div></content>
</entry>
<entry>
  <id>urn:lastupdated:06716da3f4ccacc1</id>
  <title>ticks</title>
  <link href="https://health.example/q&amp;a/ticks.html"/>
  <updated>2027-01-02T02:00:00.000Z</updated>
  <content type="xhtml"><div xmlns="http://www.w3.org/1999/xhtml">
    <p>Was: For ticks, take <del>1</del> mg.</p><p>Now: For ticks, take <ins>2</ins> mg.</p>
  </div></content>
</entry>
</feed>
