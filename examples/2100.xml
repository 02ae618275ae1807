<results time="2026-11-03T21:00:00-05:00" kind="full">
  <county name="Alder">
    <contest name="Mayor">
      <precinct name="Harbor">
        <count method="election day">
          <votes candidate="Ada">410</votes><votes candidate="Ben">130</votes>
        </count>
        <count method="mail">
          <votes candidate="Ada">220</votes><votes candidate="Ben">95</votes>
        </count>
      </precinct>
      <precinct name="Hillside">
        <count method="election day">
          <votes candidate="Ada">180</votes><votes candidate="Ben">305</votes>
        </count>
        <count method="mail">
          <votes candidate="Ada">0</votes><votes candidate="Ben">0</votes>
        </count>
      </precinct>
      <precinct name="Old Mill"/>
      <totals>
        <votes candidate="Ada">810</votes><votes candidate="Ben">530</votes>
      </totals>
    </contest>
  </county>
</results>
