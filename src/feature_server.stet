// The server of gene features. It counts from zero and leaves out a span's end, as BED does.
import json { Json }
import ./genome { Feature, Region, Sequence, Span, Strand, shown }
import ./service { Service, ServiceError }

pub data FeatureServer { service: Service }

data Record is Json { id: Text, sequence: Sequence, start: Int, end: Int, strand: Text }

// Returns the track's features that overlap the region. They may reach beyond it.
pub fn FeatureServer.features(self, edition: Str, track: Str, region: Region) -> List<Feature> {
  claim if succeeds { Service.list never failed }

  (sequence, start, end) = (region.sequence, region.span.start, region.span.end)
  records = @service.list<Record>(
    "/features?edition={edition}&track={track}&sequence={sequence}&start={start}&end={end}"
  )
  records.map(record => record.feature(region))
}

fn Record.feature(self, asked: Region) -> Feature {
  claim if succeeds {
    result.region.span.start == @start and result.region.span.end == @end
  }

  span = Span.from_zero(@start, @end)
    else fail ServiceError("the feature {shown(@id)} can't run from {@start} to {@end}")
  strand = Strand.from_sign(@strand)
    else fail ServiceError("the strand of the feature {shown(@id)} isn't +, - or .")
  region = Region { sequence: @sequence, span }
  if not region.overlaps(asked) {
    fail ServiceError("the feature {shown(@id)} is outside the region that was asked for")
  }

  Feature { id: @id, region, strand }
}

// Each answer so far was just the items of this list that overlap the region that was asked about.
pub spec fn feature_server_has(features: [Feature]) -> Bool {
  every FeatureServer.features(_, _, _, region) returned answer {
    is_feature_answer(answer, features, region)
  }
}

pub spec fn is_feature_answer(answer: [Feature], features: [Feature], region: Region) -> Bool {
  every feature: Feature {
    answer.has(feature) == (features.has(feature) and feature.region.overlaps(region))
  }
}
